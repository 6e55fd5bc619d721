import ./policy { Policy }

// What a run has been asked to do, once its options and its policy have been read.
pub data Job { rules: Frozen<Policy>, is_dry_run: Bool, deletes_companions: Bool }
