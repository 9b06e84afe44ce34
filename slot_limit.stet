// No claim can name out_of_memory, and none on panics counts it. So package.stet lets only this
// module call it, and proved.stet claims when give_up is called. Nothing else belongs here.

// Stops the program, as a full List does.
pub fn give_up() -> never { out_of_memory() }
