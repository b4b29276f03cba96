//! Tests that the stack which README.md asks for is enough for the deepest trees.

mod common;

use std::hint::black_box;

use common::{tree_of, vocabulary, with_stack, Recorder};
use stet_villagers::{parse_tree, stet::ErrorKind, Status, Villager};

/// The stack that README.md asks for, in KiB.
fn readme_kib() -> usize {
    let (_, rest) = include_str!("../../../README.md").split_once("Leave a call ").unwrap();
    rest.split_once(" KiB of stack").unwrap().0.parse().unwrap()
}

/// The most that any call may need, in KiB, since README.md's figure has a tenth to spare.
fn budget_kib() -> usize {
    readme_kib() * 9 / 10
}

/// Makes a call with just this much stack left. A thread's size won't do for that, since it may be
/// given the larger stack of one that has ended.
fn with_stack_left<T: Send>(kib: usize, mut call: impl FnMut() -> T + Send) -> T {
    with_stack(kib + 64, || call_below(end_of_stack() + (kib << 10), &mut call))
}

/// Uses up the stack as far as this address, and makes the call from there.
fn call_below<T>(address: usize, call: &mut dyn FnMut() -> T) -> T {
    let local = 0u8;
    let here = black_box(&local) as *const u8 as usize;
    let result = if here > address { call_below(address, call) } else { call() };
    black_box(&local); // This keeps the frame alive in a release build.
    result
}

/// The lowest address of this thread's stack, as Linux gives it.
fn end_of_stack() -> usize {
    type Attributes = [u64; 16]; // Room for a `pthread_attr_t`.
    extern "C" {
        fn pthread_self() -> usize;
        fn pthread_getattr_np(thread: usize, attributes: &mut Attributes) -> i32;
        fn pthread_attr_getstack(attributes: &Attributes, end: &mut usize, size: &mut usize)
            -> i32;
        fn pthread_attr_destroy(attributes: &mut Attributes) -> i32;
    }

    let (mut attributes, mut end, mut size) = ([0; 16], 0, 0);
    unsafe {
        assert_eq!(pthread_getattr_np(pthread_self(), &mut attributes), 0);
        assert_eq!(pthread_attr_getstack(&attributes, &mut end, &mut size), 0);
        pthread_attr_destroy(&mut attributes);
    }
    end
}

/// A villager and her world. Each call to the library is made with just `kib` of stack left.
struct Actor {
    kib: usize,
    villager: Villager,
    world: Recorder,
}

impl Actor {
    fn new(kib: usize, source: &str) -> Actor {
        let villager = with_stack_left(kib, || Villager::new(1, &tree_of(source)).unwrap());
        Actor { kib, villager, world: Recorder::default() }
    }

    /// Returns the calls that the tick made about actions, as in "1 cancel knead, 1 start rest".
    fn tick(&mut self) -> String {
        with_stack_left(self.kib, || self.villager.tick(&mut self.world)).unwrap();
        self.take_calls()
    }

    fn stop(&mut self) -> String {
        with_stack_left(self.kib, || self.villager.stop(&mut self.world)).unwrap();
        self.take_calls()
    }

    fn explain(&self) -> String {
        with_stack_left(self.kib, || self.villager.explain().unwrap().to_string())
    }

    fn set_aside(&self) -> Vec<String> {
        with_stack_left(self.kib, || {
            self.villager.set_aside().unwrap().iter().map(|job| job.to_string()).collect()
        })
    }

    fn take_calls(&mut self) -> String {
        std::mem::take(&mut self.world.calls).join(", ")
    }
}

/// Lays out a tree that's written as in NOTES.md, with a group's children in brackets.
fn outline(bracketed: &str) -> String {
    let (mut source, mut depth) = (String::new(), 0);
    for piece in bracketed.replace('[', "[,").split(',') {
        source += &format!("{}{}\n", " ".repeat(depth), piece.trim().replace(['[', ']'], ""));
        depth = depth + piece.matches('[').count() - piece.matches(']').count();
    }
    source
}

/// Returns a baker for each kind of group, whose kneading is 100 levels down in such groups.
fn deep_bakers(kib: usize) -> [Actor; 5] {
    ["sequence", "fallback", "job", "parallel all", "parallel race"].map(|group| {
        let (open, close) = (format!("{group} [").repeat(97), "]".repeat(97));
        let tree = format!("fallback [{open}sequence [while day, do knead]{close}, do rest]");
        let mut baker = Actor::new(kib, &outline(&tree));
        baker.world.day = true;
        baker
    })
}

#[test]
fn the_deepest_work_is_interrupted_and_begun_again() {
    for mut baker in deep_bakers(readme_kib()) {
        for (day, calls) in [
            (true, "1 start knead"),
            (true, "1 step knead"),
            (false, "1 cancel knead, 1 start rest"),
            (false, "1 step rest"),
            (true, "1 cancel rest, 1 start knead"),
        ] {
            baker.world.day = day;
            assert_eq!(baker.tick(), calls);
        }
    }
}

#[test]
fn the_deepest_work_fails_and_is_not_tried_again() {
    for mut baker in deep_bakers(readme_kib()) {
        assert_eq!(baker.tick(), "1 start knead");
        baker.world.step_answer = Some(Status::Failed);
        assert_eq!(baker.tick(), "1 step knead, 1 start rest");
        baker.world.step_answer = None;
        assert_eq!(baker.tick(), "1 step rest");
    }
}

#[test]
fn the_deepest_work_is_explained_and_stopped() {
    for mut baker in deep_bakers(readme_kib()) {
        assert_eq!(baker.tick(), "1 start knead");
        assert_eq!(baker.explain(), "knead\n  because \"day\" was true");
        assert!(baker.set_aside().is_empty());
        assert_eq!(baker.stop(), "1 cancel knead");
    }
}

/// Loads a tree and ticks once for each of `fires`, all within the budget, and returns the calls.
/// `check` gets the villager after each tick, and whether there was a fire.
fn calls_on_a_small_stack(source: &str, fires: [bool; 3], check: fn(&Actor, bool)) -> Vec<String> {
    let mut ann = Actor::new(budget_kib(), source);
    let mut calls = Vec::new();
    for fire in fires {
        ann.world.fire = fire;
        calls.extend(ann.tick().split(", ").map(String::from));
        check(&ann, fire);
    }
    calls
}

#[test]
fn the_deepest_tree_runs_on_a_small_stack() {
    let mut source: String = (0..98).map(|level| " ".repeat(level) + "fallback\n").collect();
    let indent = " ".repeat(98);
    source += &format!("{indent}sequence\n{indent} while fire\n{indent} do carry\n do knead");

    let calls = calls_on_a_small_stack(&source, [false, true, false], |ann, _| {
        assert!(ann.explain().contains("\"fire\" was"));
    });
    assert_eq!(
        calls,
        ["1 start knead", "1 cancel knead", "1 start carry", "1 cancel carry", "1 start knead"]
    );
}

#[test]
fn a_failure_at_the_bottom_of_the_deepest_tree_is_reconsidered_at_every_level() {
    // When the fire goes out, every fallback's branch fails. Only the top one could go differently.
    let mut source = String::from("fallback\n sequence\n  fallback\n   if fire\n   do shout\n");
    source.extend((2..98).map(|level| " ".repeat(level) + "fallback\n"));
    let indent = " ".repeat(98);
    source += &format!("{indent}sequence\n{indent} while fire\n{indent} do carry\n do knead");

    let calls = calls_on_a_small_stack(&source, [true, false, false], |_, _| {});
    assert_eq!(calls, ["1 start carry", "1 cancel carry", "1 start shout", "1 step shout"]);
}

#[test]
fn the_deepest_nest_of_jobs_resumes_on_a_small_stack() {
    let mut source = String::from("fallback\n sequence\n  while fire\n  do carry\n");
    source.extend((1..99).map(|level| format!("{0}job\n{0} do buy\n", " ".repeat(level))));
    source += &format!("{}do knead", " ".repeat(99));

    let calls = calls_on_a_small_stack(&source, [false, true, false], |ann, fire| {
        assert_eq!(ann.set_aside().len(), if fire { 98 } else { 0 });
    });
    assert_eq!(
        calls[98..],
        ["1 start knead", "1 cancel knead", "1 start carry", "1 cancel carry", "1 start knead"]
    );
}

/// The walk takes the most stack where it's inside a failed branch's new try, and this tree has it
/// inside 95 at once. For that, each branch has to fail every look that those around it take, and
/// pass its own. So each has one more job than the one around it, and a look gives up one job.
#[test]
fn a_new_try_at_every_level_stays_within_the_budget() {
    let last_job = "job [fallback [if not fire, do shout], do buy, while not fire, do spill]";
    let mut branch = String::from("do spill");
    for depth in (0..95).rev() {
        let jobs = "job [do buy, while not fire, do knead], ".repeat(depth);
        branch = format!("fallback [{branch}, parallel all [{jobs}{last_job}]]");
    }

    let mut ann = Actor::new(budget_kib(), &outline(&format!("fallback [{branch}, do rest]")));
    assert!(ann.tick().ends_with("1 start spill, 1 start rest"));
    assert_eq!(ann.set_aside().len(), (1..=95).sum());

    ann.world.fire = true;
    assert!(ann.tick().starts_with("1 cancel rest, 1 start buy"));
    assert!(ann.set_aside().is_empty());
}

/// Draws numbers that a seed repeats.
struct Dice(u64);

impl Dice {
    fn below(&mut self, count: usize) -> usize {
        self.0 = self.0.wrapping_mul(6364136223846793005).wrapping_add(1442695040888963407);
        (self.0 >> 33) as usize % count
    }

    fn pick<T: Copy>(&mut self, choices: &[T]) -> T {
        choices[self.below(choices.len())]
    }
}

/// Each kind of group, with lines that it goes on from while there's no fire.
const GROUPS: [(&str, &[&str]); 5] = [
    ("sequence", &["do buy", "if not fire", "while not fire"]),
    ("job", &["do buy", "if not fire", "while not fire"]),
    ("fallback", &["do spill", "if fire", "while fire"]),
    ("parallel all", &["do buy", "do carry", "while not fire"]),
    ("parallel race", &["do carry", "keep trying spill"]),
];

/// Draws a tree of 100 levels, from groups of a few kinds, with `day` at the bottom. In some, the
/// lowest groups have no action, and so are a guard.
fn deep_tree(dice: &mut Dice) -> String {
    let groups: Vec<_> = (0..=dice.below(5)).map(|_| dice.pick(&GROUPS)).collect();
    let guard_levels = dice.below(2) * dice.below(97);
    let mut tree = String::from("while day");
    for level in 0..98 {
        if level == guard_levels {
            tree = format!("{} [{tree}, do knead]", dice.pick(&["sequence", "job"]));
            continue;
        }

        let (group, lines) = dice.pick(&groups);
        let mut children = vec![tree.as_str()];
        for _ in 0..dice.below(3) {
            let line = dice.pick(lines);
            if level > guard_levels || line.ends_with("fire") {
                children.insert(dice.below(children.len() + 1), line);
            }
        }
        tree = format!("{group} [{}]", children.join(", "));
    }
    outline(&format!("fallback [{tree}, do rest]"))
}

#[test]
fn every_call_on_a_random_deep_tree_stays_within_the_budget() {
    let mut kneaders = 0;
    for seed in 0..300 {
        println!("seed {seed}");
        let dice = &mut Dice(seed);
        let mut ann = Actor::new(budget_kib(), &deep_tree(dice));
        let mut calls = String::new();
        for _ in 0..12 {
            ann.world.fire = dice.below(5) == 0;
            ann.world.day = dice.below(3) > 0;
            ann.world.step_answer =
                dice.pick(&[None, None, Some(Status::Succeeded), Some(Status::Failed)]);
            calls += &ann.tick();
            ann.explain();
            ann.set_aside();
        }
        ann.stop();
        kneaders += usize::from(calls.contains("start knead"));
    }

    assert!(kneaders > 270, "only {kneaders} villagers got to the bottom of their trees");
}

#[test]
fn a_callback_that_breaks_at_the_bottom_stays_within_the_budget() {
    for mut baker in deep_bakers(budget_kib()) {
        baker.tick();
        baker.world.breaks_after = Some(0);
        let result = with_stack_left(baker.kib, || baker.villager.tick(&mut baker.world));
        assert_eq!(result.unwrap_err().kind, ErrorKind::Aborted);
        assert_eq!(baker.take_calls(), "1 cancel knead");
    }
}

/// This also fails if trees are allowed to be deeper than those that are tested here.
#[test]
fn a_tree_that_is_one_level_too_deep_is_refused_within_the_budget() {
    let source = outline(&format!("{}do knead{}", "job [".repeat(100), "]".repeat(100)));
    let refusal = with_stack_left(budget_kib(), || {
        parse_tree(&source, &vocabulary()).unwrap_err().to_string()
    });
    assert_eq!(refusal, "line 101: a tree can be at most 100 levels deep");
}
