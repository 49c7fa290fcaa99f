// The same kind of thing for each of a maneuver's two recordings.
pub data Both<T> { flight: T, simulator: T }
