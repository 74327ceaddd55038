stet 55 sha384:26ddffcae810c9e652173bd82c143449b901fbec22662ef3d37be99e9c436ea6b13803723d2f2c6d0cbd96cded67af8a

// All that this program may access. If its code needs more, stet check says what to add.
limits src/main.stet
  may listen on ($HOST or 127.0.0.1):($PORT or 8080)
  may read $BACKUP_SENT
  // `including` lets an operator link a subfolder to another disk, which they name in MORE_DATA.
  may edit ($DATA or data) including $MORE_DATA
  // So the stored rules are proved for every change.
  nobody may use saved_state.Tx.skip_proof
  // It hides an account whose name looks like an email address, since none is ever confirmed here.
  nobody may use members.Members.by_name
  // A change of role could take a member off the board in the middle of a vote.
  only src/seats may use members.set_role
  // It lets an admin change another's role, which only the one in the settings may.
  only src/seats may use members.allowed_by_app
