// The requests that work on a whole sample take turns. A draw holds every article that matches in
// memory, and other writers wait while a sample is saved.
import error
import server/slots

const max_at_once = 2

// A member has one turn at a time, so that there's always one left for others.
pub fn in_turn<T>(work: fn() -> T fails error.Error) -> T {
  slots.run_when_free("samples", () => max_at_once, 2m, max_per_tenant: 1, work)
    else fail error.new(429, "too many samples are being drawn", code: "busy")
}
