stet 56 sha384:658c0ceddce032c2ec93ad0d6c2df790ca35b82e3f3ce2910de0543e517042ed50e513aa28f6096ac7d51be6bb79e9c1

// The sites that the page may load from or send to. It checks each address against this as it runs (stet doc NEEDS, Pages).
limits site
  may connect to self

  // Trying a forage leaves her figures alone, so each way of changing them has just one caller.
  only site/src/state/my_farm, site/src/state/my_plan may use Storage
  only site/src/views/flock_form may use site/src/state/my_farm.save_flock
  only site/src/views/paddock_form may use site/src/state/my_farm.save_paddock, site/src/state/my_farm.remove_paddock
  only site/src/views/farm_panel may use site/src/state/my_farm.clear_example, site/src/state/my_farm.restore_example
  only site/src/app may use site/src/views/farm_panel.stet

  // The plan is changed only by its own controls, and as her paddocks go or come back.
  only site/src/views/add_to_plan may use site/src/state/my_plan.add
  only site/src/views/sowing_table may use site/src/state/my_plan.move
  only site/src/views/sowing_table, site/src/state/my_farm may use site/src/state/my_plan.remove
  only site/src/state/my_farm may use site/src/state/my_plan.put_back, site/src/state/my_plan.clear

ui site/
