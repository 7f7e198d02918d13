// Two builds of a made-up payments app, which the page opens with. They have shared baggage, a
// circle, three renames, and a library that one team dropped just as another took it up.
pub const previous: Str = embed "example/previous.txt"
pub const latest: Str = embed "example/latest.txt"
pub const limit = 16_000_000
