// Why the two tables leave a flat color as it was.

part of light

// A level comes back from its light as itself.
pub proof fn round_trip(level: u8) { claim to_level(from_level(level)) == level }
