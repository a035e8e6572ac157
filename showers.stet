// Cleans air shower images, measures their streaks and finds where each gamma ray came from.

// A panic would end the pipeline's process.
must not panic

import ./src/camera { BadGeometry }

// Returns a sentence about the problem, for a log.
export fn describe_geometry(problem: BadGeometry) -> Text { "{problem}" }
