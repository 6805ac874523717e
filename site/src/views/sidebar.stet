// The panel beside the chart.
import extra/data_table { Query }
import widgets/tabs
import ../rules/dry_hours
import ../state/exclusions
import ../state/inspector { Tab }
import ../state/log
import ../state/manners
import ./burst_list { BurstList }
import ./exclusion_list { ExclusionList }
import ./family { FamilyPanel }
import ./family_list { FamilyList }
import ./spell_list { SpellList }

fn count_on(tab: Tab) -> Int {
  match tab {
    :families => log.report.families.size
    :bursts => manners.bursts.size
    :dry_hours => dry_hours.total_hours(log.report.spells)
    :exclusions => exclusions.chosen.list.size
  }
}

pub view Sidebar() {
  var family_query = Query {}

  <aside id="sidebar" class="sidebar" aria-label="Findings">
    <tabs.Tabs
      id="findings"
      aria-label="Findings"
      items={Tab.all}
      selected={inspector.tab}
      on.select={inspector.select(value)}
    >
      view label(tab) {
        <span>"{tab.label} " <small>{count_on(tab).with_commas()}</small></span>
      }
    </tabs.Tabs>
    <tabs.Panel id="findings">
      // The key scrolls the panel back to its top when it turns to something else.
      <div class="panel" key={(inspector.tab, inspector.family_number)}>
        match inspector.tab {
          :families => if inspector.family is some(family) {
            <FamilyPanel family={family}/>
          } else {
            <FamilyList query={edit @family_query}/>
          }
          :bursts => <BurstList/>
          :dry_hours => <SpellList/>
          :exclusions => <ExclusionList/>
        }
      </div>
    </tabs.Panel>
  </aside>
}
