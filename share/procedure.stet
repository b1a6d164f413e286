// The limits of the complaints procedure, which the server enforces and the page explains.

pub const final_stage = 3
pub const max_points = 20
