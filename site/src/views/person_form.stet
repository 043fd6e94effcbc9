// Lets the clerk add someone who wasn't expected, and give them a caller's connections.
import text_search
import widgets/combobox { MultiSelect, Option }
import ../reading/roster { Newcomer }
import ../rules/connection { Connection }
import ../rules/court { id_of }
import ../state
import ./form_dialog { FormDialog }

// `case_ids` are the cases that are chosen to begin with.
pub view PersonForm(
  title: Str,
  case_ids: List<Text> = [],
  connections: List<Connection> = [],
  on.close,
) {
  var newcomer = Newcomer { name: "", role: "", case_ids }
  var search = ""
  var refusal: Text? = none
  live cases =
    state.session.cases.map(it => Option { value: it.id, label: "{it.number} {it.title}".trim() })
  live namesake = state.session.people.first_where(it => it.id == id_of(@newcomer.name))

  fn add() {
    state.add_person(@newcomer, connections) catch e {
      @refusal = e.reason
      return
    }

    on.close()
  }

  <FormDialog title={title} accept="Add" refusal={@refusal} on.accept={add()} on.close={on.close()}>
    <label>"Name" <input autofocus value={edit @newcomer.name}/></label>
    if @namesake is some(person) {
      <p class="alert warning namesake" role="status">
        "{person.name} is already on the list, and will gain this role and these cases. For someone else, give a different name."
      </p>
    }
    <label>"Role" <input value={edit @newcomer.role}/></label>
    <div class="cases">
      <label for="their-cases">"Their cases"</label>
      <MultiSelect
        id="their-cases"
        placeholder="Choose a case"
        chosen={@cases.filter(it => @newcomer.case_ids.has(it.value))}
        options={@cases.filter(it => text_search.contains(it.label, @search))}
        on.search={@search = value}
        on.change={@newcomer.case_ids = value.map(it => it.value)}
      />
    </div>
  </FormDialog>
}
