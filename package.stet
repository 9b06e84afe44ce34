stet 55

limits
  only slot_limit may use std/prelude.out_of_memory
