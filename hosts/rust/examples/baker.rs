use stet_villagers::{parse_tree, stet::BoxError, Action, Status, Villager, Vocabulary, World};

const BAKER: &str = "
fallback
  sequence: fight the fire
    while barn on fire
    parallel race
      do carry water
      do shout
  do knead
";

struct Game {
    fire: bool,
}

impl World for Game {
    fn check(&mut self, _villager: i64, condition: String) -> Result<bool, BoxError> {
        Ok(condition == "barn on fire" && self.fire)
    }
    fn start(&mut self, _villager: i64, action: Action) -> Result<Status, BoxError> {
        println!("start {}", action.name);
        Ok(Status::Running)
    }
    fn step(&mut self, _villager: i64, _action: Action) -> Result<Status, BoxError> {
        Ok(Status::Running) // Or Succeeded, or Failed.
    }
    fn cancel(&mut self, _villager: i64, action: Action) -> Result<(), BoxError> {
        println!("cancel {}", action.name);
        Ok(())
    }
}

fn main() -> Result<(), BoxError> {
    let vocabulary = Vocabulary {
        conditions: vec!["barn on fire".into()],
        actions: vec!["carry water".into(), "shout".into(), "knead".into()],
    };
    let tree = parse_tree(BAKER, &vocabulary)?; // A misspelled name is refused here, with its line.
    let mut baker = Villager::new(1, &tree)?; // Any number of villagers can share the tree.

    let mut game = Game { fire: false };
    baker.tick(&mut game)?;
    game.fire = true;
    baker.tick(&mut game)?;
    println!("{}", baker.explain()?);
    baker.stop(&mut game)?;
    Ok(())
}
