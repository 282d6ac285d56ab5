//! However a pump run ends, the pump is switched off and the run is logged once.

mod common;

use common::new_doser;
use controller::{settings, Pool, MIXING_DELAY, TARGETS};
use std::{
    cell::{Cell, RefCell},
    future::{pending, poll_fn, Future},
    panic::{catch_unwind, AssertUnwindSafe},
    pin::{pin, Pin},
    rc::Rc,
    task::Poll,
    thread,
    time::{Duration, Instant, SystemTime},
};
use stet_doser::{
    stet::{block_on, BoxError, CallError, Micros},
    *,
};

#[derive(Clone, Copy, Debug, PartialEq)]
enum Trouble {
    Nothing,
    Fault,
    Hang,
    RunError,
    RunPanic,
    StopError,
    StopPanic,
    /// Only the first `stop` returns an error.
    StopGlitch,
    /// `stop` blocks for longer than the 5 seconds that a dropped cycle's cleanups share.
    StopSlow,
    LogError,
    LogPanic,
    ReadHang,
    ReadError,
    ReadPanic,
}

/// How a callback ends, if it has either of its own two ways to fail.
fn may_fail(troubles: &[Trouble], error: Trouble, panic: Trouble) -> Result<(), BoxError> {
    if troubles.contains(&panic) {
        panic!("a bug in the controller");
    }
    if troubles.contains(&error) {
        return Err("no bus".into());
    }
    Ok(())
}

/// How a call of `stop` ends.
fn try_to_stop(troubles: &[Trouble], is_first: bool) -> Result<(), BoxError> {
    if is_first && troubles.contains(&Trouble::StopGlitch) {
        return Err("bus busy".into());
    }
    if troubles.contains(&Trouble::StopSlow) {
        thread::sleep(Duration::from_millis(5500));
    }
    may_fail(troubles, Trouble::StopError, Trouble::StopPanic)
}

/// Chlorine in parts per billion, and pH in thousandths.
type Water = (i64, i64);

/// Each of these is 50 ml short of what it names.
const NEEDS_ACID: Water = (2000, 7450);
const NEEDS_CHLORINE: Water = (1900, 7400);
const NEEDS_BOTH: Water = (1900, 7450);

/// Pumps and a log that note each call that they get. The sensors show each of `waters` until a
/// pump has run, and then the targets. Its troubles begin with the last water's run.
#[derive(Default)]
struct Rig {
    waters: Vec<Water>,
    troubles: Vec<Trouble>,
    /// Whether `read` and `run` each leave their answer for the cycle's next poll.
    yields: bool,
    calls: RefCell<Vec<String>>,
    reads: Cell<u32>,
    runs: Cell<usize>,
    pumps_on: RefCell<Vec<Chemical>>,
    /// When the sensors last answered, and when the latest run began.
    read_at: Cell<Option<SystemTime>>,
    run_at: Cell<Option<SystemTime>>,
    logged: RefCell<Vec<Pulse>>,
    /// Each call of `run` holds a clone of this for as long as its future lives.
    running: Rc<()>,
}

impl Rig {
    fn new(trouble: Trouble) -> Rig {
        Rig::with_all(&[NEEDS_ACID], &[trouble])
    }

    fn with_all(waters: &[Water], troubles: &[Trouble]) -> Rig {
        Rig {
            waters: waters.to_vec(),
            troubles: troubles.to_vec(),
            ..Rig::default()
        }
    }

    fn yielding() -> Rig {
        Rig {
            yields: true,
            ..Rig::new(Trouble::Nothing)
        }
    }

    fn has_begun_last_run(&self) -> bool {
        self.runs.get() >= self.waters.len()
    }

    fn troubles_now(&self) -> &[Trouble] {
        if self.has_begun_last_run() {
            &self.troubles
        } else {
            &[]
        }
    }

    fn has(&self, trouble: Trouble) -> bool {
        self.troubles_now().contains(&trouble)
    }

    async fn may_yield(&self) {
        let mut is_ready = !self.yields;
        poll_fn(|context| {
            if is_ready {
                return Poll::Ready(());
            }
            is_ready = true;
            context.waker().wake_by_ref();
            Poll::Pending
        })
        .await
    }

    fn note(&self, call: String) {
        self.calls.borrow_mut().push(call);
    }

    fn calls(&self) -> String {
        self.calls.borrow().join(", ")
    }

    async fn dose(&self, doser: &mut Doser) -> Result<Report, CallError> {
        doser.dose(&TARGETS, &mut &*self, self, self).await
    }

    /// Starts a cycle, and drops its future at the first wait at which `is_time` holds.
    /// Returns the time just before the drop.
    fn drop_cycle_when(&self, doser: &mut Doser, is_time: impl Fn() -> bool) -> Instant {
        let cycle = pin!(self.dose(doser));
        poll_until(cycle, is_time);
        Instant::now()
    }

    /// Runs a cycle that isn't polled for a while, from the first wait at which `is_time` holds.
    fn pause_cycle_when(&self, is_time: impl Fn() -> bool) -> Report {
        let mut doser = new_doser(&short_timeout());
        let mut cycle = pin!(self.dose(&mut doser));
        poll_until(cycle.as_mut(), is_time);
        thread::sleep(Duration::from_millis(2100));
        block_on(cycle).unwrap()
    }
}

fn poll_until(mut cycle: Pin<&mut impl Future>, is_time: impl Fn() -> bool) {
    block_on(poll_fn(|context| {
        assert!(cycle.as_mut().poll(context).is_pending());
        if is_time() {
            Poll::Ready(())
        } else {
            Poll::Pending
        }
    }))
}

impl Sensors for Rig {
    async fn read(&self) -> Result<SensorsRead, BoxError> {
        self.reads.set(self.reads.get() + 1);
        self.may_yield().await;
        if let Some(&(chlorine_ppb, ph_milli)) = self.waters.get(self.runs.get()) {
            self.read_at.set(Some(SystemTime::now()));
            return Pool::new(chlorine_ppb, ph_milli).read().await;
        }
        if self.has(Trouble::ReadHang) {
            pending::<()>().await;
        }
        may_fail(self.troubles_now(), Trouble::ReadError, Trouble::ReadPanic)?;
        Pool::new(2000, 7400).read().await
    }
}

impl Pumps for Rig {
    async fn run(&self, chemical: Chemical, ml: i64, _: Micros) -> Result<PumpsRun, BoxError> {
        self.note(format!("run {chemical:?} {ml}"));
        self.runs.set(self.runs.get() + 1);
        self.pumps_on.borrow_mut().push(chemical);
        self.run_at.set(Some(SystemTime::now()));
        thread::sleep(Duration::from_millis(2)); // So a run's end can't pass for its start.
        let _running = self.running.clone();
        self.may_yield().await;
        if self.has(Trouble::Hang) {
            pending::<()>().await;
        }
        may_fail(self.troubles_now(), Trouble::RunError, Trouble::RunPanic)?;
        if self.has(Trouble::Fault) {
            return Ok(PumpsRun::Fault("jammed".into()));
        }
        Ok(PumpsRun::Done)
    }

    fn stop(&self, chemical: Chemical) -> Result<(), BoxError> {
        // A run that outlived its stop could switch the pump on again.
        if Rc::strong_count(&self.running) > 1 {
            self.note("still running".into());
        }
        let is_first =
            !matches!(self.calls.borrow().last(), Some(call) if call.starts_with("stop"));
        self.note(format!("stop {chemical:?}"));
        try_to_stop(self.troubles_now(), is_first)?;
        self.pumps_on.borrow_mut().retain(|&on| on != chemical);
        Ok(())
    }
}

impl PulseLog for &Rig {
    fn record(&mut self, pulse: Pulse) -> Result<(), BoxError> {
        let (chemical, ml, outcome) = (pulse.chemical, pulse.ml, &pulse.outcome);
        self.note(format!("log {chemical:?} {ml} {outcome:?}"));
        self.logged.borrow_mut().push(pulse);
        may_fail(self.troubles_now(), Trouble::LogError, Trouble::LogPanic)
    }
}

/// Settings whose timeout is short enough to wait for.
fn short_timeout() -> Settings {
    Settings {
        callback_timeout: Duration::from_secs(2).into(),
        ..settings()
    }
}

#[test]
fn a_pump_hangs() {
    let rig = Rig::new(Trouble::Hang);
    let mut doser = new_doser(&short_timeout());
    let began = Instant::now();
    assert_eq!(
        block_on(rig.dose(&mut doser)).unwrap().ending,
        Ending::PulseAborted
    );
    assert!(began.elapsed() >= Duration::from_secs(2));
    assert_eq!(
        rig.calls(),
        "run Acid 50, stop Acid, log Acid 50 Aborted(TimedOut)"
    );
}

#[test]
fn the_future_is_dropped_and_the_next_cycle_still_counts_the_pulse() {
    let mut settings = settings();
    settings.acid.hourly_cap_ml = 70;
    let (rig, mut doser) = (Rig::new(Trouble::Hang), new_doser(&settings));
    let dropped_at = rig.drop_cycle_when(&mut doser, || rig.has_begun_last_run());
    assert_eq!(
        rig.calls(),
        "run Acid 50, stop Acid, log Acid 50 Aborted(Canceled)"
    );
    assert_eq!(doser.counts().unwrap().acid.ml, 50);

    let report = block_on(Rig::new(Trouble::Fault).dose(&mut doser)).unwrap();
    assert_eq!(report.pulses[0].ml, 20);
    assert!(dropped_at.elapsed() >= MIXING_DELAY);
}

#[test]
fn a_failed_run_is_logged_with_its_own_chemical_and_start_and_not_the_previous_ones() {
    use Chemical::*;
    for (waters, first, second) in [
        ([NEEDS_BOTH, NEEDS_CHLORINE], Acid, Chlorine),
        ([NEEDS_CHLORINE, NEEDS_ACID], Chlorine, Acid),
    ] {
        let rig = Rig::with_all(&waters, &[Trouble::RunError]);
        assert!(block_on(rig.dose(&mut new_doser(&settings()))).is_err());

        let logged = rig.logged.take();
        assert_eq!(
            Vec::from_iter(logged.iter().map(|p| (p.chemical, p.ml, p.outcome.clone()))),
            [
                (first, 50, Outcome::Finished(Limit::Target)),
                (second, 50, Outcome::Aborted(AbortReason::CallbackFailed)),
            ]
        );

        // The library's clock drops fractions of a microsecond.
        let earliest = rig.read_at.get().unwrap() - Duration::from_micros(1);
        let started = logged[1].started;
        assert!((earliest..=rig.run_at.get().unwrap()).contains(&started));
    }
}

#[test]
fn however_a_run_of_either_pump_ends_that_pump_is_stopped_and_the_run_is_logged_once() {
    expect_stopped_and_logged(&[NEEDS_ACID], "", Chemical::Acid);
    expect_stopped_and_logged(&[NEEDS_CHLORINE], "", Chemical::Chlorine);
}

#[test]
fn the_right_pump_is_stopped_and_logged_after_a_run_of_the_other() {
    let acid = "run Acid 50, stop Acid, log Acid 50 Finished(Target), ";
    expect_stopped_and_logged(&[NEEDS_BOTH, NEEDS_CHLORINE], acid, Chemical::Chlorine);
    let chlorine = "run Chlorine 50, stop Chlorine, log Chlorine 50 Finished(Target), ";
    expect_stopped_and_logged(&[NEEDS_CHLORINE, NEEDS_ACID], chlorine, Chemical::Acid);
}

/// Tries every mix of troubles on a run of `pump`, which comes after the `earlier` calls.
fn expect_stopped_and_logged(waters: &[Water], earlier: &str, pump: Chemical) {
    use Trouble::*;
    for (run, outcome) in [
        (Nothing, "Finished(Target)"),
        (Fault, r#"Aborted(PumpFault("jammed"))"#),
        (Hang, "Aborted(Canceled)"),
        (RunError, "Aborted(CallbackFailed)"),
        (RunPanic, "Aborted(CallbackFailed)"),
    ] {
        for stop in [Nothing, StopGlitch, StopError, StopPanic] {
            for log in [Nothing, LogError, LogPanic] {
                let rig = Rig::with_all(waters, &[run, stop, log]);
                let mut doser = new_doser(&settings());
                if run == Hang {
                    rig.drop_cycle_when(&mut doser, || rig.has_begun_last_run());
                } else {
                    let result = catch_unwind(AssertUnwindSafe(|| block_on(rig.dose(&mut doser))));
                    expect_passed_on(&rig.troubles, result);
                }

                let has_pump_failed = stop != Nothing || matches!(run, RunError | RunPanic);
                let ending = if has_pump_failed {
                    format!("stop {pump:?}, stop {pump:?}, log {pump:?} 50 Aborted(CallbackFailed)")
                } else {
                    format!("stop {pump:?}, log {pump:?} 50 {outcome}")
                };
                let calls = format!("{earlier}run {pump:?} 50, {ending}");
                assert_eq!(rig.calls(), calls, "{:?}", rig.troubles);

                // The pump stays on only if it can't be stopped at all.
                let is_stuck = matches!(stop, StopError | StopPanic);
                let left_on = Vec::from_iter(is_stuck.then_some(pump));
                assert_eq!(rig.pumps_on.take(), left_on, "{:?}", rig.troubles);

                // A doser that may have missed the pulse can't be used to exceed the cap, and gives
                // no count that leaves the pulse out.
                if has_pump_failed || log != Nothing {
                    let counts = doser.counts();
                    assert_eq!(counts.unwrap_err().kind, stet::ErrorKind::HandleClosed);
                    let next_rig = Rig::new(Nothing);
                    let next = block_on(next_rig.dose(&mut doser));
                    assert_eq!(next.unwrap_err().kind, stet::ErrorKind::HandleClosed);
                    assert_eq!(next_rig.calls(), "");
                }
            }
        }
    }
}

/// Checks that the controller gets back a callback's panic or error, and otherwise a report.
fn expect_passed_on(troubles: &[Trouble], result: thread::Result<Result<Report, CallError>>) {
    use Trouble::*;
    let has_any = |wanted: &[Trouble]| troubles.iter().any(|trouble| wanted.contains(trouble));
    if has_any(&[RunPanic, StopPanic, LogPanic]) {
        assert!(result.is_err(), "{troubles:?}");
    } else if has_any(&[RunError, StopGlitch, StopError, LogError]) {
        assert!(result.unwrap().unwrap_err().handles_closed, "{troubles:?}");
    } else if has_any(&[Fault]) {
        assert_eq!(result.unwrap().unwrap().ending, Ending::PulseAborted);
    } else {
        assert_eq!(result.unwrap().unwrap().ending, Ending::NothingNeeded);
    }
}

const ONE_FINISHED_PULSE: &str = "run Acid 50, stop Acid, log Acid 50 Finished(Target)";

#[test]
fn the_sensors_hang_after_a_pulse() {
    let rig = Rig::new(Trouble::ReadHang);
    let mut doser = new_doser(&short_timeout());
    let began = Instant::now();
    let report = block_on(rig.dose(&mut doser)).unwrap();
    assert!(began.elapsed() >= MIXING_DELAY + Duration::from_secs(2));
    assert_eq!(
        report.ending,
        Ending::SensorsFailed(SensorProblem::NoAnswer)
    );
    assert_eq!(report.pulses.len(), 1);
    assert_eq!(rig.calls(), ONE_FINISHED_PULSE);
}

#[test]
fn the_sensors_return_an_error_or_panic_after_a_pulse() {
    let rig = Rig::new(Trouble::ReadError);
    assert!(block_on(rig.dose(&mut new_doser(&settings()))).is_err());
    assert_eq!(rig.calls(), ONE_FINISHED_PULSE);

    let (rig, mut doser) = (Rig::new(Trouble::ReadPanic), new_doser(&settings()));
    assert!(catch_unwind(AssertUnwindSafe(|| block_on(rig.dose(&mut doser)))).is_err());
    assert_eq!(rig.calls(), ONE_FINISHED_PULSE);
}

#[test]
fn the_future_is_dropped_between_pulses_and_the_doser_remembers() {
    // After one read it's dropped as the pulse mixes, and after two as the sensors hang.
    for reads in [1, 2] {
        let mut settings = settings();
        settings.acid.hourly_cap_ml = 70;
        settings.mixing_delay = Duration::from_secs(1).into();
        let (rig, mut doser) = (Rig::new(Trouble::ReadHang), new_doser(&settings));
        let began = Instant::now();
        rig.drop_cycle_when(&mut doser, || {
            rig.calls().contains("log") && rig.reads.get() >= reads
        });
        assert_eq!(rig.calls(), ONE_FINISHED_PULSE);
        assert_eq!(doser.counts().unwrap().acid.ml, 50);

        let report = block_on(Rig::new(Trouble::Fault).dose(&mut doser)).unwrap();
        assert_eq!(report.pulses[0].ml, 20);
        assert!(began.elapsed() >= Duration::from_secs(1));
    }
}

struct NoFlow;

impl Sensors for NoFlow {
    async fn read(&self) -> Result<SensorsRead, BoxError> {
        Ok(SensorsRead::Fault("no flow".into()))
    }
}

#[test]
fn the_delay_that_follows_a_sensor_fault_outlasts_a_dropped_future() {
    for drops_before_reading in [true, false] {
        let mut doser = new_doser(&Settings {
            mixing_delay: Duration::from_secs(1).into(),
            ..settings()
        });
        let rig = Rig::yielding();
        let report = block_on(doser.dose(&TARGETS, &mut &rig, &rig, &NoFlow)).unwrap();
        assert!(matches!(report.ending, Ending::SensorsFailed(_)));

        let began = Instant::now();
        rig.drop_cycle_when(&mut doser, || {
            drops_before_reading || rig.read_at.get().is_some()
        });
        assert_eq!(rig.calls(), "");

        let report = block_on(Rig::new(Trouble::Fault).dose(&mut doser)).unwrap();
        assert_eq!(report.pulses[0].ml, 50);
        assert!(began.elapsed() >= Duration::from_secs(1));
    }
}

#[test]
fn no_pulse_is_sized_from_a_reading_that_was_left_waiting_past_its_timeout() {
    let rig = Rig::yielding();
    let report = rig.pause_cycle_when(|| rig.reads.get() == 1);
    assert_eq!(rig.calls(), "");
    assert_eq!(
        report.ending,
        Ending::SensorsFailed(SensorProblem::NoAnswer)
    );
}

#[test]
fn a_pump_that_was_left_on_past_its_timeout_is_logged_as_timed_out() {
    let rig = Rig::yielding();
    let report = rig.pause_cycle_when(|| !rig.calls().is_empty());
    assert_eq!(
        rig.calls(),
        "run Acid 50, stop Acid, log Acid 50 Aborted(TimedOut)"
    );
    assert_eq!(report.ending, Ending::PulseAborted);
}

/// Settings whose acid pump has no cutoff, and gives 100 ml a second.
fn acid_on_relay() -> Settings {
    let mut settings = short_timeout();
    settings.acid.has_cutoff = false;
    settings.acid.ml_per_minute = 6000;
    settings.acid.overfeed_limit_ml = i64::MAX;
    settings
}

/// Checks that a run which was on for `least` counts for that, and has used up the cap.
fn expect_counted(doser: &mut Doser, least: Duration, most: Duration) {
    let ml = doser.counts().unwrap().acid.ml as u128;
    assert!(
        (least.as_millis() / 10..=most.as_millis() / 10 + 1).contains(&ml),
        "{ml}"
    );
    let report = block_on(Rig::new(Trouble::Nothing).dose(doser)).unwrap();
    assert_eq!((report.ending, report.pulses), (Ending::HourlyCap, vec![]));
}

#[test]
fn a_pump_with_no_cutoff_is_counted_while_the_cycle_is_not_polled() {
    let (rig, mut doser) = (Rig::new(Trouble::Hang), new_doser(&acid_on_relay()));
    let (began, pause) = (Instant::now(), Duration::from_secs(4));
    {
        let mut cycle = pin!(rig.dose(&mut doser));
        poll_until(cycle.as_mut(), || rig.has_begun_last_run());
        thread::sleep(pause);
        assert_eq!(block_on(cycle).unwrap().pulses[0].ml, 50);
    }
    expect_counted(&mut doser, pause, began.elapsed());
}

#[test]
fn a_slow_stop_is_counted_when_the_future_is_dropped() {
    let rig = Rig::with_all(&[NEEDS_ACID], &[Trouble::Hang, Trouble::StopSlow]);
    let (began, mut doser) = (Instant::now(), new_doser(&acid_on_relay()));
    rig.drop_cycle_when(&mut doser, || rig.has_begun_last_run());
    assert_eq!(
        rig.calls(),
        "run Acid 50, stop Acid, log Acid 50 Aborted(Canceled)"
    );
    expect_counted(&mut doser, Duration::from_millis(5500), began.elapsed());
}

/// Pumps that a crash left on. Each has `Nothing` or a trouble with its `stop`.
struct LeftOn {
    chlorine: Trouble,
    acid: Trouble,
    stops: RefCell<Vec<Chemical>>,
}

impl Pumps for LeftOn {
    async fn run(&self, _: Chemical, _: i64, _: Micros) -> Result<PumpsRun, BoxError> {
        unreachable!("a pump was run")
    }

    fn stop(&self, chemical: Chemical) -> Result<(), BoxError> {
        let is_first = !self.stops.borrow().contains(&chemical);
        self.stops.borrow_mut().push(chemical);
        match chemical {
            Chemical::Chlorine => try_to_stop(&[self.chlorine], is_first),
            Chemical::Acid => try_to_stop(&[self.acid], is_first),
        }
    }
}

#[test]
fn a_new_doser_stops_both_pumps_and_is_not_made_if_a_stop_fails() {
    use Trouble::*;
    let troubles = [Nothing, StopGlitch, StopError, StopPanic];
    for past_hour in [PastHour::NothingDosed, PastHour::Unknown] {
        for (chlorine, acid) in troubles.iter().flat_map(|&a| troubles.map(|b| (a, b))) {
            let pumps = LeftOn {
                chlorine,
                acid,
                stops: RefCell::default(),
            };
            let made = catch_unwind(AssertUnwindSafe(|| {
                Doser::new(&settings(), past_hour, &Start::Fresh, &pumps)
            }));

            let is_fine = chlorine == Nothing && acid == Nothing;
            assert_eq!(matches!(made, Ok(Ok(_))), is_fine);

            // Chlorine goes first, and acid is told twice if either fails.
            let told = pumps.stops.take();
            let stops = [Chemical::Chlorine, Chemical::Acid]
                .map(|pump| told.iter().filter(|&&each| each == pump).count());
            let wanted = [chlorine == Nothing, is_fine].map(|is_once| if is_once { 1 } else { 2 });
            assert_eq!(stops, wanted, "{chlorine:?} and {acid:?}");
        }
    }
}
