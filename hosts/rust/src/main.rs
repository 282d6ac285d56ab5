//! Runs one dosing cycle on a simulated pool that's low on chlorine and high in pH.

use controller::{settings, Pool, TARGETS};
use stet_doser::{
    stet::{block_on, BoxError},
    Doser, PastHour, Pulse, PulseLog, Start,
};

struct Printer;

impl PulseLog for Printer {
    fn record(&mut self, pulse: Pulse) -> Result<(), BoxError> {
        println!("{:?} {} ml: {:?}", pulse.chemical, pulse.ml, pulse.outcome);
        Ok(())
    }
}

fn main() -> Result<(), BoxError> {
    let pool = Pool::new(1210, 7622);
    println!("Before: {:?}", pool.levels());

    // This pool is new. A real controller that has just started would say `PastHour::Unknown`,
    // and `Start::Saved` with the counts that it last saved.
    let mut doser = Doser::new(&settings(), PastHour::NothingDosed, &Start::Fresh, &pool)?;
    let report = block_on(doser.dose(&TARGETS, &mut Printer, &pool, &pool))?;

    println!("{:?} after {} pulses", report.ending, report.pulses.len());
    println!("After: {:?}", pool.levels());
    Ok(())
}
