// For tests that need the storm at a chosen minute. Every reading forecasts it exactly.
pub fn storm_at(minute: Int) -> Weather { Weather.of(minute, List.filled(reading_count, minute)) }
