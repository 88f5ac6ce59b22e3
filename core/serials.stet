// A broker numbers its jobs, its stages and its pauses. Each kind has a count of its own.

pub fn serial_after(serial: Int) -> Int { serial.checked_add(1) else out_of_serials() }

pub fn out_of_serials() -> never { panic("one broker has had 2^63 jobs, stages and pauses") }
