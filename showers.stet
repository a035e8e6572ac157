// Cleans air shower images, measures their streaks and finds where each gamma ray came from.

// A panic would end the pipeline's process.
must not panic

import ./src/batch { BadBatch }
import ./src/camera { BadGeometry }
import ./src/cleaning
import ./src/direction { BadEvent }
import ./src/streaks

// Returns a sentence about the problem, for a log.
export fn describe_geometry(problem: BadGeometry) -> Text { "{problem}" }

// Returns a sentence about the problem, for a log.
export fn describe_batch(problem: BadBatch) -> Text { "{problem}" }

// Returns a sentence about the problem, for a log.
export fn describe_event(problem: BadEvent) -> Text { "{problem}" }
