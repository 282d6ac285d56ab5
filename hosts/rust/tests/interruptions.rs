//! However a pump run ends, the pump is switched off and the run is logged once.

use controller::{settings, Pool, MIXING_DELAY, TARGETS};
use std::{
    cell::RefCell,
    future::{pending, poll_fn, Future},
    panic::{catch_unwind, AssertUnwindSafe},
    pin::pin,
    task::Poll,
    time::{Duration, Instant},
};
use stet_doser::{
    stet::{block_on, BoxError, CallError, Micros},
    *,
};

#[derive(Clone, Copy)]
enum Trouble {
    Fault,
    Hang,
    RunError,
    RunPanic,
    StopError,
    LogError,
}

/// Pumps and a log that have some trouble, and note each call that they get.
struct Rig {
    trouble: Trouble,
    calls: RefCell<Vec<String>>,
}

impl Rig {
    fn new(trouble: Trouble) -> Rig {
        Rig {
            trouble,
            calls: RefCell::default(),
        }
    }

    fn note(&self, call: String) {
        self.calls.borrow_mut().push(call);
    }

    fn calls(&self) -> String {
        self.calls.borrow().join(", ")
    }

    async fn dose(&self, doser: &mut Doser) -> Result<Report, CallError> {
        doser
            .dose(&TARGETS, &mut &*self, self, &Pool::new(2000, 7450))
            .await
    }
}

impl Pumps for Rig {
    async fn run(&self, chemical: Chemical, ml: i64, _: Micros) -> Result<PumpsRun, BoxError> {
        self.note(format!("run {chemical:?} {ml}"));
        match self.trouble {
            Trouble::Fault => Ok(PumpsRun::Fault("jammed".into())),
            Trouble::Hang => pending().await,
            Trouble::RunError => Err("no bus".into()),
            Trouble::RunPanic => panic!("a bug in the controller"),
            Trouble::StopError | Trouble::LogError => Ok(PumpsRun::Done),
        }
    }

    fn stop(&self, chemical: Chemical) -> Result<(), BoxError> {
        self.note(format!("stop {chemical:?}"));
        match self.trouble {
            Trouble::StopError => Err("no relay".into()),
            _ => Ok(()),
        }
    }
}

impl PulseLog for &Rig {
    fn record(&mut self, pulse: Pulse) -> Result<(), BoxError> {
        self.note(format!("log {} {:?}", pulse.ml, pulse.outcome));
        match self.trouble {
            Trouble::LogError => Err("disk full".into()),
            _ => Ok(()),
        }
    }
}

fn new_doser(settings: Settings) -> Doser {
    Doser::new(&settings, PastHour::NothingDosed).unwrap()
}

#[test]
fn a_pump_reports_a_fault() {
    let rig = Rig::new(Trouble::Fault);
    let report = block_on(rig.dose(&mut new_doser(settings()))).unwrap();
    assert_eq!(report.ending, Ending::PulseAborted);
    assert_eq!(
        rig.calls(),
        r#"run Acid 50, stop Acid, log 50 Aborted(PumpFault("jammed"))"#
    );
}

#[test]
fn a_pump_hangs() {
    let rig = Rig::new(Trouble::Hang);
    let mut doser = new_doser(Settings {
        callback_timeout: Duration::from_secs(2).into(),
        ..settings()
    });
    assert_eq!(
        block_on(rig.dose(&mut doser)).unwrap().ending,
        Ending::PulseAborted
    );
    assert_eq!(
        rig.calls(),
        "run Acid 50, stop Acid, log 50 Aborted(TimedOut)"
    );
}

#[test]
fn the_future_is_dropped_and_the_next_cycle_still_counts_the_pulse() {
    let mut settings = settings();
    settings.acid.hourly_cap_ml = 70;
    let (rig, mut doser) = (Rig::new(Trouble::Hang), new_doser(settings));
    let dropped_at = {
        let mut cycle = pin!(rig.dose(&mut doser));
        block_on(poll_fn(|context| {
            assert!(cycle.as_mut().poll(context).is_pending());
            if rig.calls().is_empty() {
                Poll::Pending
            } else {
                Poll::Ready(Instant::now())
            }
        }))
    };
    assert_eq!(
        rig.calls(),
        "run Acid 50, stop Acid, log 50 Aborted(Canceled)"
    );

    let report = block_on(Rig::new(Trouble::Fault).dose(&mut doser)).unwrap();
    assert_eq!(report.pulses[0].ml, 20);
    assert!(dropped_at.elapsed() >= MIXING_DELAY);
}

#[test]
fn a_callback_returns_an_error_which_closes_the_doser() {
    for (trouble, calls) in [
        (
            Trouble::RunError,
            "run Acid 50, stop Acid, log 50 Aborted(CallbackFailed)",
        ),
        (
            Trouble::LogError,
            "run Acid 50, stop Acid, log 50 Finished(Target)",
        ),
        // A stop that fails is tried once more.
        (
            Trouble::StopError,
            "run Acid 50, stop Acid, stop Acid, log 50 Aborted(CallbackFailed)",
        ),
    ] {
        let (rig, mut doser) = (Rig::new(trouble), new_doser(settings()));
        assert!(block_on(rig.dose(&mut doser)).unwrap_err().handles_closed);
        assert!(block_on(rig.dose(&mut doser)).is_err());
        assert_eq!(rig.calls(), calls);
    }
}

#[test]
fn a_callback_panics() {
    let (rig, mut doser) = (Rig::new(Trouble::RunPanic), new_doser(settings()));
    assert!(catch_unwind(AssertUnwindSafe(|| block_on(rig.dose(&mut doser)))).is_err());
    assert_eq!(
        rig.calls(),
        "run Acid 50, stop Acid, log 50 Aborted(CallbackFailed)"
    );
}
