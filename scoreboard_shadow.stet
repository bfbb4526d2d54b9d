// Hides a scoreboard driver's crashes from the application that keeps score.

pub module
