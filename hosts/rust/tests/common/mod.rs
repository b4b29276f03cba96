//! What the Rust tests share.

#![allow(dead_code)] // Each file of tests is compiled by itself, and uses only some of this.

use std::panic::resume_unwind;

use stet_villagers::stet::BoxError;
use stet_villagers::{parse_tree, Action, Status, Tree, Vocabulary, World};

pub fn vocabulary() -> Vocabulary {
    Vocabulary {
        conditions: vec!["fire".into(), "day".into()],
        actions: ["carry", "shout", "knead", "buy", "spill", "rest"].map(String::from).into(),
    }
}

pub fn tree_of(source: &str) -> Tree {
    parse_tree(source, &vocabulary()).unwrap()
}

/// A world in which `buy` succeeds, `spill` fails and other actions never finish. It writes down
/// each call about one.
#[derive(Default)]
pub struct Recorder {
    pub fire: bool,
    pub day: bool,
    /// If this is set, it's the answer for every action that's continued.
    pub step_answer: Option<Status>,
    pub calls: Vec<String>,
    /// How many more callbacks work, before one goes wrong.
    pub breaks_after: Option<usize>,
    pub breaks_by_panic: bool,
}

impl Recorder {
    fn record(&mut self, verb: &str, villager: i64, action: Action) -> Result<Status, BoxError> {
        self.calls.push(format!("{villager} {verb} {}", action.name));
        self.maybe_break()?;
        Ok(match action.name.as_str() {
            "buy" => Status::Succeeded,
            "spill" => Status::Failed,
            _ => Status::Running,
        })
    }

    fn maybe_break(&mut self) -> Result<(), BoxError> {
        match self.breaks_after.take() {
            Some(0) if self.breaks_by_panic => resume_unwind(Box::new("the engine broke")),
            Some(0) => return Err("the engine broke".into()),
            other => self.breaks_after = other.map(|count| count - 1),
        }
        Ok(())
    }
}

impl World for Recorder {
    fn check(&mut self, _villager: i64, condition: String) -> Result<bool, BoxError> {
        self.maybe_break()?;
        Ok(if condition == "day" { self.day } else { self.fire })
    }

    fn start(&mut self, villager: i64, action: Action) -> Result<Status, BoxError> {
        self.record("start", villager, action)
    }

    fn step(&mut self, villager: i64, action: Action) -> Result<Status, BoxError> {
        self.record("step", villager, action).map(|usual| self.step_answer.unwrap_or(usual))
    }

    fn cancel(&mut self, villager: i64, action: Action) -> Result<(), BoxError> {
        self.record("cancel", villager, action).map(drop)
    }
}

/// Makes a call on a thread of its own, with this much stack.
pub fn with_stack<T: Send>(kib: usize, call: impl FnOnce() -> T + Send) -> T {
    let thread = std::thread::Builder::new().stack_size(kib << 10);
    std::thread::scope(|scope| thread.spawn_scoped(scope, call).unwrap().join().unwrap())
}
