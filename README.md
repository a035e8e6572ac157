# showers

A library that a C++ pipeline calls to clean air shower images, measure their streaks and find where each gamma ray came from. SPEC.md describes it, and NOTES.md has its rules.
