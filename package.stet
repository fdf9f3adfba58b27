stet 55 sha384:26ddffcae810c9e652173bd82c143449b901fbec22662ef3d37be99e9c436ea6b13803723d2f2c6d0cbd96cded67af8a

// All that this program may access. If its code needs more, stet check says what to add.
limits src/main.stet
  may listen on ($HOST or 127.0.0.1):($PORT or 8080)
  may connect to $DATABASE_URL

  // One file says which rows a statement can reach. Plain SQL can reach any (stet doc POSTGRES).
  only src/access may use server/tables
  nobody may use db.unchecked
  only src/access may use owned.any_tenant, owned.Whole.shared

  // One module saves and loads a topology, and one manages the agents' keys.
  only src/storage may use src/access.hubs, src/access.reports, src/access.sightings, src/access.losses, src/access.cutoffs
  only src/uploads may use src/storage.update
  only src/hosts may use api_keys_sql.device_key_rights, api_keys_sql.revoke_device_keys

  // This lets an admin remove another, which has to take their password.
  only src/technicians may use members.allowed_by_app

  // Only the route that takes an admin's password can clear anything.
  only src/clearing may use src/history.clear, src/alerts.clear

  // A handler under access.for_agents is given an agent even if it asks for a Technician. So each
  // pub function that takes a Technician is kept from the modules that only serve uploads.
  only src/access, src/alerts, src/clearing, src/history, src/hosts, src/repairs, src/trees may use src/access.host_for_technician, src/access.all_hosts
  only src/alert_states, src/alerts, src/repairs may use src/access.all_alerts
  only src/alerts, src/repairs may use src/alert_states.close_for_good, src/alert_states.close_repair
