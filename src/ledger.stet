// All that the reclaimer remembers, and the rules for changing it. Nothing here does any I/O.
part plans

import json { Json }
import ./choice { Holder }
import ./licenses { Licenses, beyond, count, is_nothing }
import ./survey { Survey, Waiter }

// Sessions and waiters are named by their session ids.
pub data Ledger { last_plan_number: Int = 0, plans: List<Plan> = [] }

pub Ledger is Json { is_saved = true }
