// A made-up morning in court, which has one of everything that the page deals with.
pub const title = "Harlow County Court, Department 4 · January 8, 2027"
pub const log: Str = embed "log.txt"
pub const roster: Str = embed "roster.txt"
pub const docket: Str = embed "docket.txt"
