//! Tests calls with too little stack. A thread may be given the larger stack of one that has ended,
//! so this has a process to itself, and asks for its smallest stack first.

mod common;

use common::{tree_of, with_stack, Recorder};
use stet_villagers::{stet::ErrorKind, Villager};

#[test]
fn too_little_stack_closes_the_handle_only_once_the_call_has_begun() {
    let mut world = Recorder::default();
    let mut ann = Villager::new(1, &tree_of("do carry")).unwrap();
    ann.tick(&mut world).unwrap();

    let errors = with_stack(100, || [ann.tick(&mut world).map(drop), ann.stop(&mut world)]);
    for error in errors.map(Result::unwrap_err) {
        assert_eq!((error.kind, error.handles_closed), (ErrorKind::TooDeep, false));
    }
    assert_eq!(world.calls, ["1 start carry"]);

    ann.tick(&mut world).unwrap();
    ann.stop(&mut world).unwrap();
    assert_eq!(world.calls, ["1 start carry", "1 step carry", "1 cancel carry"]);

    // The first size with which a tick can begin isn't enough to get to the bottom of a deep tree.
    let groups: String = (0..99).map(|level| " ".repeat(level) + "sequence\n").collect();
    let mut world = Recorder::default();
    let mut bo =
        Villager::new(1, &tree_of(&format!("{groups}{}do carry", " ".repeat(99)))).unwrap();
    bo.tick(&mut world).unwrap();

    let error = (104..256)
        .map(|kib| with_stack(kib, || bo.tick(&mut world)).unwrap_err())
        .find(|error| error.handles_closed);
    assert_eq!(error.unwrap().kind, ErrorKind::TooDeep);
    assert!(bo.stop(&mut world).is_err());
    assert_eq!(world.calls, ["1 start carry", "1 cancel carry"]);
}
