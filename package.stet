stet 56 sha384:658c0ceddce032c2ec93ad0d6c2df790ca35b82e3f3ce2910de0543e517042ed50e513aa28f6096ac7d51be6bb79e9c1

// All that this program may access. If its code needs more, stet check says what to add.
limits src/main.stet
  may listen on ($HOST or 127.0.0.1):($PORT or 8080)
  may connect to $SMTP
  may read $BACKUP_SENT
  // `including` lets an operator link a subfolder to another disk, which they name in MORE_DATA.
  may edit ($DATA or data) including $MORE_DATA
  // An export may write a row, but has to ask src/access.stet for whatever it reads.
  only src/access, src/names, src/state may use server/store except store.Table.put, store.Table.insert, store.Table.remove
  only src/access, src/state may use src/names.stet
  // An account has its owner's login, so the exports about a family have to ask src/access.stet.
  only src/access, src/account, src/password_help, src/reset, src/routes may use members.Members.get, members.Members.list
  // The library's other ways into someone's account, such as changing their login, are opt-outs.
  only src/password_help may use members.set_password, members.allowed_by_app
  only src/invitation may use settings.Secret.expose
  only src/account_mail may use mail.Transport.implement
  nobody may use other opt-outs
  // Either of these would let a change past the proofs of the rules.
  nobody may use saved_state.Tx.skip_proof, saved_state.Tx.act_for

// The sites that the page may load from or send to. It checks each address against this as it runs (stet doc NEEDS, Pages).
limits site
  may connect to self

ui site/
shared share/  // Both the server and the page may import these files, so anyone can read them.
