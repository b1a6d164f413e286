// One numbered point of a complaint.
import ../share/wording { Grievance, Remedy }

pub data Point { grievance: Grievance, remedy: Remedy }
