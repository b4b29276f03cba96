//! The world, its clock and its one bucket. Nothing here decides what a villager does next.

use std::collections::HashMap;

use stet_villagers::{stet::BoxError, Action, Status, Vocabulary, World};

const MINUTES_PER_TICK: u32 = 10;

// The village is one lane, and a villager walks one place along it in each tick.
const HOME: i32 = 0;
const BAKERY: i32 = 1;
const WELL: i32 = 2;
const BARN: i32 = 3;
const INN: i32 = 4;
const FIELD: i32 = 5;

/// Returns the minutes since midnight.
pub const fn time(hour: u32, minute: u32) -> u32 {
    hour * 60 + minute
}

type Condition = fn(&Village, &Person) -> bool;

const CONDITIONS: &[(&str, Condition)] = &[
    ("knows of the fire", |village, person| {
        village.flames > 0 && (village.is_alarm_raised || person.smells_smoke)
    }),
    ("bucket is free", |village, _| village.bucket_holder.is_none()),
    ("hungry", |village, person| village.now >= time(12, 30) && !person.has_eaten),
    ("working hours", |village, _| village.now < time(16, 30)),
    ("dough is ready", |village, _| village.is_dough_ready),
    ("crops are dry", |village, _| !village.are_crops_watered),
];

#[derive(Clone, Copy, PartialEq)]
enum ActionKind {
    Walk(i32),
    BuyFlour,
    Knead,
    Bake,
    Water,
    Weed,
    Eat,
    Rest,
    CarryWater,
    BeatFlames,
    Shout,
}

/// Each action's name in a tree, its kind, and its words in the diary.
const ACTIONS: &[(&str, ActionKind, &str)] = &[
    ("walk home", ActionKind::Walk(HOME), "walking home"),
    ("walk to the bakery", ActionKind::Walk(BAKERY), "walking to the bakery"),
    ("walk to the barn", ActionKind::Walk(BARN), "running to the barn"),
    ("walk to the inn", ActionKind::Walk(INN), "walking to the inn"),
    ("walk to the field", ActionKind::Walk(FIELD), "walking to the field"),
    ("buy flour", ActionKind::BuyFlour, "buying flour"),
    ("knead dough", ActionKind::Knead, "kneading"),
    ("bake", ActionKind::Bake, "baking"),
    ("water", ActionKind::Water, "watering the crops"),
    ("weed", ActionKind::Weed, "weeding"),
    ("eat", ActionKind::Eat, "eating"),
    ("rest", ActionKind::Rest, "resting"),
    ("carry water", ActionKind::CarryWater, "carrying water"),
    ("beat the flames", ActionKind::BeatFlames, "beating the flames"),
    ("shout for help", ActionKind::Shout, "shouting for help"),
];

pub fn vocabulary() -> Vocabulary {
    Vocabulary {
        conditions: CONDITIONS.iter().map(|(name, _)| name.to_string()).collect(),
        actions: ACTIONS.iter().map(|(name, ..)| name.to_string()).collect(),
    }
}

fn look_up(action: &Action) -> Result<(ActionKind, &'static str), BoxError> {
    let (_, kind, words) =
        ACTIONS.iter().find(|row| row.0 == action.name).ok_or("no such action")?;
    Ok((*kind, words))
}

#[derive(Default)]
pub struct Person {
    name: &'static str,
    place: i32,
    smells_smoke: bool,
    has_eaten: bool,
    is_bucket_full: bool,
    interrupted_at: Option<u32>,
    /// How long each running action has taken, by its id.
    pub minutes_spent: HashMap<usize, u32>,
}

#[derive(Default)]
pub struct Village {
    now: u32,
    fire_time: u32,
    flames: u32,
    is_alarm_raised: bool,
    is_dough_ready: bool,
    are_crops_watered: bool,
    pub bucket_holder: Option<usize>,
    pub people: Vec<Person>,
    pub diary: String,
}

impl Village {
    pub fn new(fire_time: u32) -> Village {
        Village { now: time(8, 0), fire_time, ..Village::default() }
    }

    /// Returns the id that the callbacks will get for this person.
    pub fn add_person(&mut self, name: &'static str) -> i64 {
        self.people.push(Person { name, place: HOME, ..Person::default() });
        self.people.len() as i64 - 1
    }

    pub fn is_day(&self) -> bool {
        self.now < time(18, 0)
    }

    pub fn advance_clock(&mut self) {
        self.now += MINUTES_PER_TICK;
        if self.now == self.fire_time {
            self.flames = 20;
            self.write("The barn catches fire!");
            for person in &mut self.people {
                person.smells_smoke = person.place < FIELD;
            }
        }
        if !self.is_day() {
            self.write("Night falls.");
        }
    }

    pub fn was_just_interrupted(&self, villager: i64) -> bool {
        self.people[villager as usize].interrupted_at == Some(self.now)
    }

    pub fn write_reasons(&mut self, reasons: &str) {
        for line in reasons.lines() {
            self.diary += &format!("        | {line}\n");
        }
    }

    fn write(&mut self, entry: &str) {
        self.diary += &format!("{:02}:{:02} {entry}\n", self.now / 60, self.now % 60);
    }

    fn write_about(&mut self, who: usize, deed: &str) {
        self.write(&format!("{} {deed}.", self.people[who].name));
    }

    /// Does one tick's worth of an action, and returns whether that completes it.
    fn work(&mut self, who: usize, kind: ActionKind, minutes: u32) -> bool {
        let person = &mut self.people[who];
        match kind {
            ActionKind::Walk(place) => return person.walk_toward(place),
            ActionKind::BuyFlour if minutes >= 20 => {
                self.write_about(who, "pays the miller for a sack")
            }
            ActionKind::Knead if minutes >= 60 => self.is_dough_ready = true,
            ActionKind::Bake if minutes >= 40 => {
                self.is_dough_ready = false;
                self.write_about(who, "takes a dozen loaves out of the oven");
            }
            ActionKind::Water if minutes >= 80 => self.are_crops_watered = true,
            ActionKind::Eat if minutes >= 30 => person.has_eaten = true,
            ActionKind::CarryWater => {
                if person.walk_toward(if person.is_bucket_full { BARN } else { WELL }) {
                    person.is_bucket_full = !person.is_bucket_full;
                    if !person.is_bucket_full {
                        self.write_about(who, "throws a bucketful on the barn");
                        self.weaken_fire(6);
                    }
                }
                return self.flames == 0;
            }
            ActionKind::BeatFlames => {
                self.weaken_fire(1);
                return self.flames == 0;
            }
            ActionKind::Shout if minutes >= 20 && !self.is_alarm_raised => {
                self.is_alarm_raised = true;
                self.write("The shouting reaches the field.");
                return false;
            }
            _ => return false,
        }
        true
    }

    fn weaken_fire(&mut self, amount: u32) {
        if (1..=amount).contains(&self.flames) {
            self.write("The fire is out.");
        }
        self.flames = self.flames.saturating_sub(amount);
    }

    /// Gives back what an action holds, whether it finished or was canceled.
    fn end(&mut self, who: usize, kind: ActionKind, action: &Action) {
        let minutes = self.people[who].minutes_spent.remove(&action.id);
        assert!(minutes.is_some(), "an action ended twice");
        if kind.needs_bucket() {
            assert_eq!(self.bucket_holder.take(), Some(who));
            self.people[who].is_bucket_full = false;
            self.write_about(who, "gives up the bucket");
        }
    }
}

impl Person {
    /// Returns whether they've arrived.
    fn walk_toward(&mut self, place: i32) -> bool {
        self.place += (place - self.place).signum();
        self.place == place
    }
}

impl ActionKind {
    fn needs_bucket(self) -> bool {
        matches!(self, ActionKind::Water | ActionKind::CarryWater)
    }
}

impl World for Village {
    fn check(&mut self, villager: i64, condition: String) -> Result<bool, BoxError> {
        let (_, holds) =
            CONDITIONS.iter().find(|row| row.0 == condition).ok_or("no such condition")?;
        Ok(holds(self, &self.people[villager as usize]))
    }

    fn start(&mut self, villager: i64, action: Action) -> Result<Status, BoxError> {
        let who = villager as usize;
        let (kind, words) = look_up(&action)?;
        if kind == ActionKind::Walk(self.people[who].place) {
            return Ok(Status::Succeeded);
        }
        if kind.needs_bucket() {
            if self.bucket_holder.is_some() {
                return Ok(Status::Failed);
            }
            self.bucket_holder = Some(who);
            self.write_about(who, "takes the bucket");
        }
        let minutes = self.people[who].minutes_spent.insert(action.id, 0);
        assert!(minutes.is_none(), "an action started twice");
        self.write_about(who, &format!("starts {words}"));
        Ok(Status::Running)
    }

    fn step(&mut self, villager: i64, action: Action) -> Result<Status, BoxError> {
        let who = villager as usize;
        let (kind, _) = look_up(&action)?;
        let spent = self.people[who].minutes_spent.get_mut(&action.id).ok_or("it isn't running")?;
        *spent += MINUTES_PER_TICK;
        let minutes = *spent;
        if !self.work(who, kind, minutes) {
            return Ok(Status::Running);
        }
        self.end(who, kind, &action);
        Ok(Status::Succeeded)
    }

    fn cancel(&mut self, villager: i64, action: Action) -> Result<(), BoxError> {
        let who = villager as usize;
        let (kind, words) = look_up(&action)?;
        self.people[who].interrupted_at = Some(self.now);
        self.write_about(who, &format!("stops {words}"));
        self.end(who, kind, &action);
        Ok(())
    }
}
