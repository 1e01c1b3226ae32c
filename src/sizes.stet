// What things take in memory, in bytes. These were found by trial, and the memory scripts in test/
// try them on the built server.

// ## What a subscriber uses now, which decides who is evicted

pub const bytes_per_area = 320
pub const bytes_per_corner = 40
pub const bytes_per_row = 96  // a visit, or a batch of notices besides its text

// ## What a command may yet need, which decides how much is kept free

pub const growth_per_row = 48  // to double a table or a queue, which all may do at one position
pub const growth_per_vehicle = 96  // to double the table of vehicles
pub const growth_per_area = 160  // to double one subscriber's table of areas
pub const line_per_notice = 192  // to keep the longest notice until it's sent
pub const work_per_area = 1536  // to work out and record a notice, when each has its own area
pub const work_per_named_area = 2176  // the same, when each is numbered, and so has its own row too
pub const work_per_vehicle = 640  // to work out and record a notice, when all have one area
pub const work_per_subscriber = 4096  // to copy a subscriber's row
pub const room_per_visit = 640  // a new visit, its ENTER, and what's then kept free for it
pub const room_per_first_visit = 1024  // the same, in an area that was empty
pub const copies_of_text = 3  // that shrinking makes, as it's computed and then committed
pub const room_per_sender = 64 << 10  // what a connection keeps while its subscriber isn't reading
