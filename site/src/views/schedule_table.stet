import fields
import extra/data_table { Query }
import ../rules/schedules { Schedule }
import ./tick_notes { Tag }
import ./warning_list { Mark }

data Line { number: Int }
pub Line is fields.Fields

// The rows can't be sorted, since their order is part of what the sheet says.
pub view ScheduleTable(label: Str, schedule: Schedule) {
  live lines = List.filled_by(schedule.rows.size, number => Line { number })
  live columns = List.filled_by(schedule.headings.size, index => {
    heading = schedule.headings[index]
    data_table.column(heading, heading, numeric: index >= 2, cell_class: "wrap", has_data: false)
  })

  // One page holds the largest plan.
  live table = data_table.table(@lines, line => "{line.number}", @columns, Query { page_size: 100 })

  <data_table.Table table={@table} label={label} cards={false} class="schedule">
    view cell(line, heading) {
      row = schedule.rows.get(line.number) else return
      column = schedule.headings.find(heading) else return
      if schedule.marks.has((line.number, column)) { <Mark/> }
      {row[column]}
      if schedule.tags.get((line.number, column)) is some(tag) { <Tag words={tag}/> }
    }
  </data_table.Table>
}
