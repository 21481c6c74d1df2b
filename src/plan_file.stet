// The form of a planner's JSON file. Decoding refuses a value that breaks its type's `where`.
part of plan

type Name = Text where not spelling.is_blank(it), "can't be blank"
type Names = List<Text> where not it.is_empty(), "can't be empty"
type Minutes = u32 where it >= 1

// A specialty is only ever matched exactly, so the rules for names don't apply to it.
type Specialty = Text
  where it.chars.any(c => not c.is_space() and not unicode.is_default_ignorable(c)),
    "can't be blank"

data PlanFile is Json {
  period: Dates,
  look_ahead_days: u32 = 14,
  sites: List<SiteEntry>,
  scans: List<ScanEntry>,
  readers: List<ReaderEntry>,
} where not sites.is_empty() and not scans.is_empty(), "needs at least one site and one scan"

data SiteEntry { name: Name, zone: Text, scans: Names? }

data ScanEntry { name: Name, specialty: Specialty, urgencies: List<UrgencyEntry> }
  where not urgencies.is_empty(), "needs at least one urgency"

data UrgencyEntry { name: Name, reading_minutes: Minutes, target_minutes: Minutes }

data ReaderEntry {
  name: Name,
  zone: Text,
  specialties: List<Text>,
  approvals: List<ApprovalEntry>,
  shifts: List<DutyEntry> = [],
  backup: List<BackupEntry> = [],
  leave: List<Dates> = [],
}

data ApprovalEntry { site: Name, dates: Flat<Dates> }
data DutyEntry { pattern: Flat<Pattern>, sites: Names?, urgencies: Names? }
data BackupEntry { duty: Flat<DutyEntry>, call_out_minutes: u32 }
