// Applies the age limit to one folder.
import io
import ./reading
import ./report { Account, Report }

pub fn preview(folder: io.Folder, names: [Text], edit report: Report) {
  claim never uses files except [files.read]

  for name in names {
    {
      sifted = reading.examine(folder.open(name), report.cutoff)
      report.account.add(Account.of_file(folder.name_of(name), sifted, is_dry_run: true))
    } catch e {
      report.add_failure(e)
    }
  }
}
