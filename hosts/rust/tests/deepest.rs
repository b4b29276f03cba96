//! Tests that the stack which README.md asks for is enough for the deepest trees.

mod common;

use std::hint::black_box;

use common::{tree_of, with_stack, Recorder};
use stet_villagers::{Status, Villager};

/// The stack that README.md asks for, in KiB.
fn readme_kib() -> usize {
    let (_, rest) = include_str!("../../../README.md").split_once("Leave a call ").unwrap();
    rest.split_once(" KiB of stack").unwrap().0.parse().unwrap()
}

/// Makes a call with just this much stack left. A thread's size won't do for that, since it may be
/// given the larger stack of one that has ended.
fn with_stack_left<T: Send>(kib: usize, mut call: impl FnMut() -> T + Send) -> T {
    with_stack(kib + 64, || call_below(end_of_stack() + (kib << 10), &mut call))
}

/// Uses up the stack as far as this address, and makes the call from there.
fn call_below<T>(address: usize, call: &mut dyn FnMut() -> T) -> T {
    let local = 0u8;
    let here = black_box(&local) as *const u8 as usize;
    let result = if here > address { call_below(address, call) } else { call() };
    black_box(&local); // This keeps the frame alive in a release build.
    result
}

/// The lowest address of this thread's stack, as Linux gives it.
fn end_of_stack() -> usize {
    type Attributes = [u64; 16]; // Room for a `pthread_attr_t`.
    extern "C" {
        fn pthread_self() -> usize;
        fn pthread_getattr_np(thread: usize, attributes: &mut Attributes) -> i32;
        fn pthread_attr_getstack(attributes: &Attributes, end: &mut usize, size: &mut usize)
            -> i32;
        fn pthread_attr_destroy(attributes: &mut Attributes) -> i32;
    }

    let (mut attributes, mut end, mut size) = ([0; 16], 0, 0);
    unsafe {
        assert_eq!(pthread_getattr_np(pthread_self(), &mut attributes), 0);
        assert_eq!(pthread_attr_getstack(&attributes, &mut end, &mut size), 0);
        pthread_attr_destroy(&mut attributes);
    }
    end
}

/// A villager and her world. Each call to the library is made with just `kib` of stack left.
struct Actor {
    kib: usize,
    villager: Villager,
    world: Recorder,
}

impl Actor {
    fn new(kib: usize, source: &str) -> Actor {
        let villager = with_stack_left(kib, || Villager::new(1, &tree_of(source)).unwrap());
        Actor { kib, villager, world: Recorder::default() }
    }

    /// Returns the calls that the tick made about actions, as in "1 cancel knead, 1 start rest".
    fn tick(&mut self) -> String {
        with_stack_left(self.kib, || self.villager.tick(&mut self.world)).unwrap();
        self.take_calls()
    }

    fn stop(&mut self) -> String {
        with_stack_left(self.kib, || self.villager.stop(&mut self.world)).unwrap();
        self.take_calls()
    }

    fn explain(&self) -> String {
        with_stack_left(self.kib, || self.villager.explain().unwrap().to_string())
    }

    fn set_aside(&self) -> Vec<String> {
        with_stack_left(self.kib, || {
            self.villager.set_aside().unwrap().iter().map(|job| job.to_string()).collect()
        })
    }

    fn take_calls(&mut self) -> String {
        std::mem::take(&mut self.world.calls).join(", ")
    }
}

/// Lays out a tree that's written as in NOTES.md, with a group's children in brackets.
fn outline(bracketed: &str) -> String {
    let (mut source, mut depth) = (String::new(), 0);
    for piece in bracketed.replace('[', "[,").split(',') {
        source += &format!("{}{}\n", " ".repeat(depth), piece.trim().replace(['[', ']'], ""));
        depth = depth + piece.matches('[').count() - piece.matches(']').count();
    }
    source
}

/// Returns a baker for each kind of group, whose kneading is 100 levels down in groups of that kind.
fn deep_bakers() -> [Actor; 5] {
    ["sequence", "fallback", "job", "parallel all", "parallel race"].map(|group| {
        let (open, close) = (format!("{group} [").repeat(97), "]".repeat(97));
        let tree = format!("fallback [{open}sequence [while day, do knead]{close}, do rest]");
        let mut baker = Actor::new(readme_kib(), &outline(&tree));
        baker.world.day = true;
        baker
    })
}

#[test]
fn the_deepest_work_is_interrupted_and_begun_again() {
    for mut baker in deep_bakers() {
        for (day, calls) in [
            (true, "1 start knead"),
            (true, "1 step knead"),
            (false, "1 cancel knead, 1 start rest"),
            (false, "1 step rest"),
            (true, "1 cancel rest, 1 start knead"),
        ] {
            baker.world.day = day;
            assert_eq!(baker.tick(), calls);
        }
    }
}

#[test]
fn the_deepest_work_fails_and_is_not_tried_again() {
    for mut baker in deep_bakers() {
        assert_eq!(baker.tick(), "1 start knead");
        baker.world.step_answer = Some(Status::Failed);
        assert_eq!(baker.tick(), "1 step knead, 1 start rest");
        baker.world.step_answer = None;
        assert_eq!(baker.tick(), "1 step rest");
    }
}

#[test]
fn the_deepest_work_is_explained_and_stopped() {
    for mut baker in deep_bakers() {
        assert_eq!(baker.tick(), "1 start knead");
        assert_eq!(baker.explain(), "knead\n  because \"day\" was true");
        assert!(baker.set_aside().is_empty());
        assert_eq!(baker.stop(), "1 cancel knead");
    }
}
