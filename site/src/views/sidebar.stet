// The panel beside the chart.
import extra/data_table { Query }
import ../state/inspector
import ./family { FamilyPanel }
import ./family_list { FamilyList }

pub view Sidebar() {
  var family_query = Query {}

  <aside class="sidebar" aria-label="Findings">
    <div class="panel">
      if inspector.family is some(family) {
        <FamilyPanel key={family.shape} family={family}/>
      } else {
        <FamilyList query={edit @family_query}/>
      }
    </div>
  </aside>
}
