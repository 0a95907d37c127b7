import icons { Icon }
import uploads
import widgets/dialog
import widgets/toasts
import ./box_view { Patterns }
import ./desk
import ./editor_view { Editor }
import ./inspector_view { Inspector }
import ./intake
import ./notices_view { ReadingNotices }
import ./profile_view { Profile }
import ./reports_view { Reports }
import ./section_view { BayPanel }
import ./voyage_view { Figures, Ports }

// The list never leaves the browser: nothing on the page sends a request or loads an address.
claim never uses network

view Page() {
  <uploads.DropZone class="page" on.files={intake.open_files(value)}>
    <Masthead/>
    <main>
      <ReadingNotices/>
      <div class="workspace">
        <section class="panel voyage" aria-label="Voyage">
          <Ports/>
          <Profile/>
          <Figures/>
        </section>
        <BayPanel/>
        <Inspector/>
        <Reports/>
      </div>
    </main>
  </uploads.DropZone>
  if intake.editing is some(initial) { <Editor key={initial} initial={initial}/> }
  <Patterns/>
  <dialog.ConfirmDialog/>
  <toasts.ToastList/>
}

view Masthead() {
  live stow = desk.plan.stow

  <header class="masthead dark">
    <Icon name={icons.ship}/>
    <h1>"Stowage List Reader"</h1>
    <p class="ship">
      <b>{desk.plan.manifest.ship}</b>
      <span>{@stow.size().with_noun("container", "containers")}</span>
    </p>
    <div class="actions">
      if desk.is_sample { <span class="hint">"Drop your own list anywhere"</span> }
      <button class="ghost" on.click={intake.open_editor(desk.list)}>
        <Icon name={icons.pencil}/>"Edit list"
      </button>
      <button class="ghost" on.click={intake.open_editor("")}>
        <Icon name={icons.clipboard_paste}/>"Paste a list"
      </button>
      <uploads.FileButton
        class="primary"
        accept=".csv,.tsv,.txt"
        multiple={false}
        on.files={intake.open_files(value)}
      >
        <Icon name={icons.folder_open}/>"Open a list"
      </uploads.FileButton>
    </div>
  </header>
}
