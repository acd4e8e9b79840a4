// The tests in end_to_end/, a file for each subject, all begin here.
import server/scenarios

// Installs the real main on a simulated machine, whose game has saved once.
pub fn with_game(scene: fn()) {
  scenarios.run(
    main,
    autostart: false,
    settings: ["HOME=/home/ann"],
    files: [("/game/hero.sav", "hero 1"), ("/game/world.sav", "world 1")],
    scene,
  )
}
