//! Tests what only shows from Rust, such as handles, errors and threads.

use stet_villagers::stet::{self, BoxError};
use stet_villagers::{
    parse_tree, Action, BadTree, Mistake, Status, Tree, Villager, Vocabulary, World,
};

const BAKER: &str = "
fallback
  sequence
    while fire
    do carry
  do knead
";

fn vocabulary() -> Vocabulary {
    Vocabulary {
        conditions: vec!["fire".into()],
        actions: vec!["carry".into(), "shout".into(), "knead".into()],
    }
}

fn tree_of(source: &str) -> Tree {
    parse_tree(source, &vocabulary()).unwrap()
}

/// A world whose actions never finish, and which writes down each call about one.
#[derive(Default)]
struct Recorder {
    fire: bool,
    calls: Vec<String>,
}

impl Recorder {
    fn record(&mut self, verb: &str, villager: i64, action: Action) -> Result<Status, BoxError> {
        self.calls.push(format!("{villager} {verb} {}", action.name));
        Ok(Status::Running)
    }
}

impl World for Recorder {
    fn check(&mut self, _villager: i64, _condition: String) -> Result<bool, BoxError> {
        Ok(self.fire)
    }

    fn start(&mut self, villager: i64, action: Action) -> Result<Status, BoxError> {
        self.record("start", villager, action)
    }

    fn step(&mut self, villager: i64, action: Action) -> Result<Status, BoxError> {
        self.record("step", villager, action)
    }

    fn cancel(&mut self, villager: i64, action: Action) -> Result<(), BoxError> {
        self.record("cancel", villager, action).map(drop)
    }
}

#[test]
fn a_villager_switches_and_outlives_the_tree_handle() {
    let mut world = Recorder::default();
    let mut ann = Villager::new(7, &tree_of(BAKER)).unwrap();
    assert_eq!(ann.tick(&mut world).unwrap(), Status::Running);
    ann.tick(&mut world).unwrap();
    world.fire = true;
    ann.tick(&mut world).unwrap();
    ann.stop(&mut world).unwrap();
    assert_eq!(
        world.calls,
        ["7 start knead", "7 step knead", "7 cancel knead", "7 start carry", "7 cancel carry"]
    );
}

#[test]
fn a_bad_tree_arrives_as_its_own_type() {
    let Err(stet::Error::Failed(problem)) = parse_tree("sequence\n  do nead", &vocabulary()) else {
        panic!("the tree wasn't refused");
    };
    assert_eq!(problem, BadTree { line: 2, mistake: Mistake::UnknownAction("nead".into()) });
    assert_eq!(problem.to_string(), "line 2: the game has no action \"nead\"");
}

#[test]
fn villagers_on_several_threads_share_a_tree_and_nothing_else() {
    let tree = &tree_of(BAKER);
    std::thread::scope(|scope| {
        for id in 0..8 {
            scope.spawn(move || {
                let (fire, job) = if id % 2 == 0 { (true, "carry") } else { (false, "knead") };
                for _ in 0..500 {
                    let mut world = Recorder { fire, ..Recorder::default() };
                    let mut villager = Villager::new(id, tree).unwrap();
                    villager.tick(&mut world).unwrap();
                    villager.tick(&mut world).unwrap();
                    villager.stop(&mut world).unwrap();
                    let expected =
                        ["start", "step", "cancel"].map(|verb| format!("{id} {verb} {job}"));
                    assert_eq!(world.calls, expected);
                }
            });
        }
    });
}
