// What both searches for legs work with. Each has its own, and keeps it from one leeway to the
// next.
import ./outlook { Outlook }
import ./stages { Stages }

pub data Memory {
  outlook: Outlook = Outlook {},
  stages: Stages = Stages {},
  is_all_explained: Bool = true,  // by blocks, which hold however the groups are shut in
}
