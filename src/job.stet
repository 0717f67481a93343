// Splits a chart's text, and saves its passes and its preview.

import io
import ./backing { Backing }
import ./easel
import ./failure { Failure }
import ./output { Output }
import ./overwriting
import ./pace { Pace }
import ./pairing { Saved }
import ./preview
import ./saving
import ./schedule { Counts }
import ./sheet { Sheet, Untidy }
import ./signals
import ./source { Source }
import ./splitter { Split }
import ./survey

// What a split was asked for. The passes go to `out`, and the preview to `picture`.
pub data Job { pattern: Backing, out: Output, picture: Output? }

pub data Summary { width: Size, height: Size, counts: Counts }

pub Summary is Shown {
  fn text(self) -> Text {
    passes = @counts.passes.with_noun("pass", "passes")
    empty_moves = @counts.empty_moves.with_noun("empty move", "empty moves")
    "{@width} x {@height} stitches, {passes}, {empty_moves}"
  }
}

// `chart` is the file that the chart comes from, if there is one.
pub fn Job.check_outputs(self, chart: io.Stat?) {
  overwriting.refuse_chart(@out, chart)
  overwriting.refuse_users_file(@out)
  if @picture is some(picture) {
    overwriting.refuse_chart(picture, chart)
    overwriting.refuse_users_file(picture)
    overwriting.refuse_same_file(@out, picture)
  }
}

// If the text is untidy, this returns none and has saved nothing.
pub fn Job.split_if_tidy(self, text: Source) -> Summary? {
  @split(text) catch Untidy(_) { return none }
}

fn Job.split(self, text: Source) -> Summary {
  design = Sheet.of(text)
  pace = Pace(text.size())
  counts = if @should_stream(design, pace) {
    @save_while_splitting(text, design, pace)
  } else {
    @split_then_save(text, design, pace)
  }

  Summary { width: design.width, height: design.height, counts }
}

// A long chart's passes needn't be held in memory, unless the preview is drawn from them, or what's
// written couldn't be taken back if a later row has a mistake.
fn Job.should_stream(self, design: Sheet, pace: Pace) -> Bool {
  pace.is_shared and @picture is none and has_short_rounds(design) and @out.is_saved_by_rename()
}

// While there's a hidden file, a signal is held back until the splitter's next round, so a long
// round would make Ctrl-C slow. A round has whole rows, and up to this width it takes only a
// fraction of a second. At worst, a stitch takes as long to back as to select in ten passes.
fn has_short_rounds(design: Sheet) -> Bool { design.width <= 25_000_000 / (design.yarns.size + 10) }

fn Job.save_while_splitting(self, text: Source, design: Sheet, pace: Pace) -> Counts {
  var counts = Counts {}
  signals.hold_back(watch => saving.stream_by_rename(@out, watch, (edit writer) => {
    counts =
      splitter.split(text, design, @pattern, pace, () => watch.check(), bytes => writer.add(bytes))
  }))

  counts
}

fn Job.split_then_save(self, text: Source, design: Sheet, pace: Pace) -> Counts {
  Split { file, counts } = take splitter.split_in_memory(text, design, @pattern, pace)
  if @picture is some(picture) {
    save_with_preview(Frozen.of(file), @out, picture)
  } else {
    saving.save(@out, file)
  }

  counts
}

fn save_with_preview(passes: Frozen<List<u8>>, out: Output, picture: Output) {
  // A file may have turned up there during a long split.
  overwriting.refuse_users_file(picture)

  png = easel.draw_while_saving(out, passes, () => draw(:memory(passes)))

  // Two names for a new file can only be told from two files once it exists.
  overwriting.refuse_same_file(out, picture)
  drawn = png else fail Failure.write_failed("the preview is too large for a PNG file")
  saving.save(picture, drawn)
  pairing.keep_together(
    Saved { output: out, bytes: passes },
    Saved { output: picture, bytes: drawn },
  )
}

// Returns none if the picture is too large.
fn draw(passes: Source) -> List<u8>? {
  checked = survey.of(passes, :knitting, Pace.alone()) catch e {
    panic("the machine refused the passes: {e}")
  }

  preview.to_png(passes, checked) catch preview.TooLarge(_) { return none }
}
