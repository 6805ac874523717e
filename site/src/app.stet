import uploads
import ./views/masthead { Masthead, Notices }
import ./views/summary { Summary }
import ./views/timeline { Timeline }

view Page() {
  <uploads.DropZone class="app" on.files={masthead.open_first(value)}>
    <Masthead/>
    <main><Notices/><Summary/><Timeline/></main>
  </uploads.DropZone>
}
