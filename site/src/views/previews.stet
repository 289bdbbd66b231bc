// Shows how each pasted line has been read, before she commits to it.
import fields
import extra/data_table { column }
import ../job { Job }
import ../paste/sheet { Problem }
import ../rules/pour { positions }
import ../rules/sculptures { section_counts }

pub view Notices(problems: [Problem], headings: [Text]) {
  if not problems.is_empty() {
    <ul class="problems">
      for problem in problems {
        <li>"Line {problem.line_number}, “{problem.line}”, {problem.trouble.advice()}"</li>
      }
    </ul>
  }
  if not headings.is_empty() {
    <small class="headings muted">
      "Read as headings or totals: {headings.map(it => "“{it}”").join(" ")}"
    </small>
  }
}

data WaxRow { at: Int, mark: Text, sculpture: Text, section: Text, weight: Int }
data CastingRow { number: Int, mark: Text, weight: Int, note: Text }
WaxRow is fields.Fields
CastingRow is fields.Fields

pub view WaxPreview(job: Job) {
  live rows = positions(job.pour.line_count()).map(at => {
    wax = job.pour.waxes[at]
    WaxRow {
      at,
      mark: wax.mark,
      sculpture: wax.sculpture,
      section: wax.section,
      weight: wax.weight,
    }
  })

  live columns = [
    column("mark", "Mark", width: 88),
    column("sculpture", "Sculpture"),
    column("section", "Section"),
    column("weight", "Weight", width: 112),
  ]
  live table = data_table.table(@rows, row => "{row.at}", @columns, is_paged: false)

  if not @rows.is_empty() {
    <b>"{@rows.size.with_noun("wax", "waxes")} read"</b>
    <ul class="sculptures" aria-label="Sculptures read">
      for (name, sections) in section_counts(job.pour.lines()) key name {
        <li><b>{name}</b>": {sections.with_noun("section", "sections")}"</li>
      }
    </ul>
    <data_table.Table table={@table} label="Waxes read" cards={false} class="preview">
      view cell(row, field) {
        if field == "weight" { {job.show_wax(row.weight)} } else { {@table.cell_text(row, field)} }
      }
    </data_table.Table>
  }
}

pub view CastingPreview(job: Job) {
  live rows = positions(job.pour.castings.size).map(at => {
    (casting, number) = (job.pour.castings[at], job.pour.casting_number(at))
    CastingRow { number, mark: casting.mark, weight: casting.weight, note: casting.note }
  })

  live columns = [
    column("number", "No.", width: 64),
    // After a column of numbers, the table takes 60 of these pixels for padding.
    column("mark", "Mark", width: 144),
    column("weight", "Weight", width: 112),
    column("note", "Note"),
  ]
  live table = data_table.table(@rows, row => "{row.number}", @columns, is_paged: false)

  if not @rows.is_empty() {
    <b>"{@rows.size.with_noun("casting", "castings")} read"</b>
    <data_table.Table table={@table} label="Castings read" cards={false} class="preview">
      view cell(row, field) {
        if field == "weight" {
          {job.show_bronze(row.weight)}
        } else {
          {@table.cell_text(row, field)}
        }
      }
    </data_table.Table>
  }
}
