//! Tests calls with too little stack. A thread may be given the larger stack of one that has ended,
//! so this has a process to itself, and asks for its smallest stack first.

use stet_villagers::stet::{BoxError, ErrorKind};
use stet_villagers::{parse_tree, Action, Status, Villager, Vocabulary, World};

/// A world that writes down every callback. Actions never finish.
#[derive(Default)]
struct Recorder {
    calls: Vec<String>,
}

impl Recorder {
    fn record(&mut self, verb: &str, action: Action) -> Result<Status, BoxError> {
        self.calls.push(format!("{verb} {}", action.name));
        Ok(Status::Running)
    }
}

impl World for Recorder {
    fn check(&mut self, _villager: i64, condition: String) -> Result<bool, BoxError> {
        self.calls.push(format!("check {condition}"));
        Ok(false)
    }

    fn start(&mut self, _villager: i64, action: Action) -> Result<Status, BoxError> {
        self.record("start", action)
    }

    fn step(&mut self, _villager: i64, action: Action) -> Result<Status, BoxError> {
        self.record("step", action)
    }

    fn cancel(&mut self, _villager: i64, action: Action) -> Result<(), BoxError> {
        self.record("cancel", action).map(drop)
    }
}

fn villager_of(source: &str) -> Villager {
    let vocabulary = Vocabulary { conditions: vec![], actions: vec!["carry".into()] };
    Villager::new(1, &parse_tree(source, &vocabulary).unwrap()).unwrap()
}

fn with_stack<T: Send>(kib: usize, call: impl FnOnce() -> T + Send) -> T {
    let thread = std::thread::Builder::new().stack_size(kib << 10);
    std::thread::scope(|scope| thread.spawn_scoped(scope, call).unwrap().join().unwrap())
}

#[test]
fn too_little_stack_closes_the_handle_only_once_the_call_has_begun() {
    let mut world = Recorder::default();
    let mut ann = villager_of("do carry");
    ann.tick(&mut world).unwrap();

    let errors = with_stack(100, || [ann.tick(&mut world).map(drop), ann.stop(&mut world)]);
    for error in errors.map(Result::unwrap_err) {
        assert_eq!((error.kind, error.handles_closed), (ErrorKind::TooDeep, false));
    }
    assert_eq!(world.calls, ["start carry"]);

    ann.tick(&mut world).unwrap();
    ann.stop(&mut world).unwrap();
    assert_eq!(world.calls, ["start carry", "step carry", "cancel carry"]);

    // The first size with which a tick can begin isn't enough to get to the bottom of a deep tree.
    let groups: String = (0..99).map(|level| " ".repeat(level) + "sequence\n").collect();
    let mut world = Recorder::default();
    let mut bo = villager_of(&format!("{groups}{}do carry", " ".repeat(99)));
    bo.tick(&mut world).unwrap();

    let error = (104..256)
        .map(|kib| with_stack(kib, || bo.tick(&mut world)).unwrap_err())
        .find(|error| error.handles_closed);
    assert_eq!(error.unwrap().kind, ErrorKind::TooDeep);
    assert!(bo.stop(&mut world).is_err());
    assert_eq!(world.calls, ["start carry", "cancel carry"]);
}
