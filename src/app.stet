// The state of the interface, and what the user can do to it.
import ./production { Production }

pub data App { production: Production, selected_drive: Size = 0 }
