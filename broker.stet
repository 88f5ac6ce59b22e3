// A memory broker that lends spare pages to running threads and asks for them back.

pub module
