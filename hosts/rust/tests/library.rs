//! Tests what only shows from Rust, such as handles, errors and threads.

mod common;

use std::panic::{catch_unwind, AssertUnwindSafe};

use common::{tree_of, vocabulary, Recorder};
use stet_villagers::{parse_tree, stet, BadTree, Mistake, SetAsideJob, Status, Villager};

const BAKER: &str = "
fallback
  sequence
    while fire
    do carry
  do knead
";

#[test]
fn a_villager_switches_and_outlives_the_tree_handle() {
    let mut world = Recorder::default();
    let mut ann = Villager::new(7, &tree_of(BAKER)).unwrap();
    assert_eq!(ann.tick(&mut world).unwrap(), Status::Running);
    ann.tick(&mut world).unwrap();
    world.fire = true;
    ann.tick(&mut world).unwrap();
    ann.stop(&mut world).unwrap();
    assert_eq!(
        world.calls,
        ["7 start knead", "7 step knead", "7 cancel knead", "7 start carry", "7 cancel carry"]
    );
}

#[test]
fn a_job_that_is_set_aside_arrives_as_data_and_text() {
    let tree = tree_of("job: make bread\n  do buy\n  if fire\n  do knead");
    let mut world = Recorder::default();
    let mut ann = Villager::new(1, &tree).unwrap();
    assert_eq!(ann.tick(&mut world).unwrap(), Status::Failed);
    let jobs = ann.set_aside().unwrap();
    assert_eq!(jobs, [SetAsideJob { label: "make bread".into(), line: 1, next_line: 3 }]);
    assert_eq!(jobs[0].to_string(), "make bread, from line 3");

    world.fire = true;
    ann.tick(&mut world).unwrap();
    assert_eq!(world.calls, ["1 start buy", "1 start knead"]);
    assert_eq!(ann.set_aside().unwrap(), []);
}

#[test]
fn a_bad_tree_arrives_as_its_own_type() {
    let Err(stet::Error::Failed(problem)) = parse_tree("sequence\n  do nead", &vocabulary()) else {
        panic!("the tree wasn't refused");
    };
    assert_eq!(problem, BadTree { line: 2, mistake: Mistake::UnknownAction("nead".into()) });
    assert_eq!(problem.to_string(), "line 2: the game has no action \"nead\"");
}

#[test]
fn villagers_on_several_threads_share_a_tree_and_nothing_else() {
    let tree = &tree_of(BAKER);
    std::thread::scope(|scope| {
        for id in 0..8 {
            scope.spawn(move || {
                let (fire, action) = if id % 2 == 0 { (true, "carry") } else { (false, "knead") };
                for _ in 0..500 {
                    let mut world = Recorder { fire, ..Recorder::default() };
                    let mut villager = Villager::new(id, tree).unwrap();
                    villager.tick(&mut world).unwrap();
                    villager.tick(&mut world).unwrap();
                    villager.stop(&mut world).unwrap();
                    let expected =
                        ["start", "step", "cancel"].map(|verb| format!("{id} {verb} {action}"));
                    assert_eq!(world.calls, expected);
                }
            });
        }
    });
}

#[test]
fn whichever_callback_breaks_every_running_action_is_canceled_once() {
    let tree = tree_of(
        "
parallel all
  do shout
  fallback
    sequence
      while fire
      do carry
    do knead
",
    );

    // The second tick cancels knead, steps shout and starts carry, and checks for fire before each.
    // A start that breaks hasn't begun, so it isn't canceled.
    let expected: [&[&str]; 6] = [
        &["1 cancel knead", "1 cancel shout"],
        &["1 cancel knead", "1 cancel shout"],
        &["1 cancel knead", "1 cancel shout"],
        &["1 cancel knead", "1 step shout", "1 cancel shout"],
        &["1 cancel knead", "1 step shout", "1 cancel shout"],
        &["1 cancel knead", "1 step shout", "1 start carry", "1 cancel shout"],
    ];

    for (breaks_after, expected) in expected.into_iter().enumerate() {
        for breaks_by_panic in [false, true] {
            let mut ann = Villager::new(1, &tree).unwrap();
            let mut bo = Villager::new(2, &tree).unwrap();
            ann.tick(&mut Recorder::default()).unwrap();
            bo.tick(&mut Recorder::default()).unwrap();

            let breaks_after = Some(breaks_after);
            let mut world =
                Recorder { fire: true, breaks_after, breaks_by_panic, ..Recorder::default() };
            match catch_unwind(AssertUnwindSafe(|| ann.tick(&mut world))) {
                Ok(result) => assert!(!breaks_by_panic && result.unwrap_err().handles_closed),
                Err(_) => assert!(breaks_by_panic),
            }

            // Ann is gone, so nothing of hers can be canceled again, and Bo doesn't notice.
            assert!(ann.stop(&mut world).is_err());
            assert_eq!(world.calls, expected);
            let mut calm = Recorder::default();
            bo.tick(&mut calm).unwrap();
            assert_eq!(calm.calls, ["2 step shout", "2 step knead"]);
        }
    }
}

#[test]
fn a_cancel_that_breaks_during_stop_does_not_strand_the_others() {
    let mut ann = Villager::new(1, &tree_of("parallel all\n do carry\n do shout")).unwrap();
    ann.tick(&mut Recorder::default()).unwrap();
    let mut world = Recorder { breaks_after: Some(0), ..Recorder::default() };
    assert!(ann.stop(&mut world).unwrap_err().handles_closed);
    assert_eq!(world.calls, ["1 cancel shout", "1 cancel carry"]);
}

#[test]
fn a_tree_of_thousands_of_lines_runs() {
    let emergencies = " sequence\n  while fire\n  do carry\n".repeat(10_000);
    let chorus = "  do shout\n".repeat(1000);
    let source = format!("fallback\n{emergencies} parallel all\n{chorus}");
    let mut world = Recorder::default();
    let mut ann = Villager::new(1, &tree_of(&source)).unwrap();
    ann.tick(&mut world).unwrap();
    ann.tick(&mut world).unwrap();
    world.fire = true;
    ann.tick(&mut world).unwrap();

    let counts =
        [("start shout", 1000), ("step shout", 1000), ("cancel shout", 1000), ("start carry", 1)];
    let expected: Vec<_> =
        counts.iter().flat_map(|(call, n)| vec![format!("1 {call}"); *n]).collect();
    assert_eq!(world.calls, expected);
}

#[test]
fn a_tick_ends_though_a_thousand_lines_keep_trying_in_vain() {
    let tries = "  keep trying spill\n".repeat(1000);
    let source = format!("fallback\n parallel all\n{tries} do knead");
    let mut ann = Villager::new(1, &tree_of(&source)).unwrap();

    for _ in 0..3 {
        // A tick that didn't end would break here, and not hang the tests.
        let mut world = Recorder { breaks_after: Some(10_000), ..Recorder::default() };
        assert_eq!(ann.tick(&mut world).unwrap(), Status::Running);
        assert_eq!(world.calls, vec!["1 start spill"; 2000]);
    }
}
