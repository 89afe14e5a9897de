stet 55 sha384:26ddffcae810c9e652173bd82c143449b901fbec22662ef3d37be99e9c436ea6b13803723d2f2c6d0cbd96cded67af8a

// All that this program may access. If its code needs more, stet check says what to add.
limits src/main.stet
  may listen on ($HOST or 127.0.0.1):($PORT or 8080)
  may connect to $DATABASE_URL

  // One file says which rows a statement can reach. Plain SQL can reach any (stet doc POSTGRES).
  only src/access may use server/tables
  // A group's key can name any rows, so one file makes those, for callers that src/access admits.
  only src/registry may use db.unchecked
  only src/publishing may use src/registry.save_base, src/access.Owner.steps_at_every_site
  only src/overriding may use src/registry.change_site
  only src/access may use members_sql.member_names, api_keys_sql.device_key_rights
  only src/access may use api_keys_sql.list_device_keys, api_keys_sql.revoke_device_keys
  nobody may use other opt-outs
