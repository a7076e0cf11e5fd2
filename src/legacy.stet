// Calls the lab's older C module, which is in legacy/. legacy.c answers the port.
import ./spectrum { Margin, Point, Segment }

// There's a margin for each reading, which is none if no limit applies there.
pub data OldResult { passed: Bool, margins: List<Margin?> }

pub port Legacy {
  compare(readings: [Point], antenna: [Point], cable: [Point], limit: [Segment]) readonly
    -> OldResult
    require antenna.size > 0 and cable.size > 0
}
