// The limits of the complaints procedure, which the server enforces and the page explains.

pub const max_points = 20
