// The rows of the saved tables.
import server/store
import ./values { Description, Minutes, Title }

pub data FaultDetails {
  machine: Title,
  title: Title,
  symptoms: Description = "",
  safety_steps: List<Text> = [],  // The ids of the preparations that go before each of its fixes.
}

pub data Fault { details: FaultDetails, is_retired: Bool = false }

pub data FixDetails {
  title: Title,
  minutes: Minutes,  // This is the working time, without the preparations.
  preparations: List<Text> = [],
  instructions: Description = "",
}

pub data Fix { fault_id: Text, author_id: Text, details: FixDetails, is_retired: Bool = false }

pub data FixIndexes { fault: store.Index<Text> }

pub FixIndexes is store.Indexes<Text, Fix> {
  fn add_keys(edit self, _id: Text, fix: Fix) { @fault.add(fix.fault_id) }
}
