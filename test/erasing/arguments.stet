// Each program here takes the name of a case, and then that case's arguments.

pub fn number(argument: Str) -> Int { argument.to_int() else panic("that isn't a number") }
