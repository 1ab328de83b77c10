// How much a spreadsheet of figures may have.

pub const most_bytes = 1_000_000
pub const most_districts = 500
pub const most_faults_listed = 20
