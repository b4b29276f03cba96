//! Prints the diary of a day in a small village, on which the barn catches fire.

mod village;

use stet_villagers::{parse_tree, stet::BoxError, Villager};
use village::{time, vocabulary, Village};

fn main() -> Result<(), BoxError> {
    print!("{}", live_a_day(time(9, 0))?.diary);
    Ok(())
}

fn live_a_day(fire_time: u32) -> Result<Village, BoxError> {
    let baker = parse_tree(include_str!("../trees/baker.tree"), &vocabulary())?;
    let farmer = parse_tree(include_str!("../trees/farmer.tree"), &vocabulary())?;

    let mut village = Village::new(fire_time);
    let mut villagers = Vec::new();
    for (name, tree) in [("Marta", &baker), ("Tom", &farmer), ("Ines", &farmer)] {
        let id = village.add_person(name);
        villagers.push((id, Villager::new(id, tree)?));
    }

    while village.is_day() {
        for (id, villager) in &mut villagers {
            villager.tick(&mut village)?;

            // The diary gives the baker's reasons whenever she drops something.
            if *id == 0 && village.was_just_interrupted(*id) {
                village.write_reasons(&villager.explain()?.to_string());
                for job in villager.set_aside()? {
                    village.write_reasons(&format!("set aside: {job}"));
                }
            }
        }
        village.advance_clock();
    }

    for (_, villager) in &mut villagers {
        villager.stop(&mut village)?;
    }
    Ok(village)
}

#[cfg(test)]
mod tests {
    use super::*;

    #[test]
    fn the_diary_is_the_one_on_record() {
        assert_eq!(live_a_day(time(9, 0)).unwrap().diary, include_str!("../diary.txt"));
    }

    #[test]
    fn after_the_fire_marta_walks_back_and_kneads_without_buying_more() {
        let diary = live_a_day(time(9, 0)).unwrap().diary;
        let (before, after) = diary.split_once("The fire is out.").unwrap();
        assert!(before.contains("buying flour") && before.contains("set aside: make bread"));
        let starts = after.lines().filter_map(|line| Some(line.split_once("Marta starts ")?.1));
        assert!(starts.take(3).eq(["walking to the bakery.", "kneading.", "baking."]), "{after}");
    }

    #[test]
    fn whenever_the_fire_starts_it_is_put_out_and_the_bucket_comes_back() {
        for fire_time in (time(8, 10)..time(16, 0)).step_by(10) {
            let village = live_a_day(fire_time).unwrap();
            assert!(village.diary.contains("The fire is out."), "{}", village.diary);
            assert_eq!(village.bucket_holder, None);
            assert!(village.people.iter().all(|person| person.minutes_spent.is_empty()));
        }
    }

    #[test]
    fn nightfall_takes_the_bucket_from_someone_still_fighting_the_fire() {
        let village = live_a_day(time(17, 40)).unwrap();
        assert!(village.diary.contains("18:00 Marta stops carrying water."), "{}", village.diary);
        assert_eq!(village.bucket_holder, None);
    }
}
