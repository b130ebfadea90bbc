// What the telescope shows, in a round or in the workshop.
import ./mast
import ./place
import ./progress
import ./rules/light { every_eye, lowest_eye }
import ./rules/mirage_kind { marks_for }
import ./rules/scene { Scene }
import ./workshop

// What it's given at each height, from the lowest up. The marks come from nothing else, so they
// wait for a look or the answer as the picture does.
live scenes: List<Scene?> = match place.current {
  :round(name, puzzle) => {
    survey = progress.of(name).survey
    every_eye.map(eye => survey.telescope(puzzle, eye))
  }
  :workshop => every_eye.map(_ => some(workshop.bench.scene()))
  :bad_link => every_eye.map(_ => none)
}

// The pole changes no mark, so dragging it needn't trace all 16 heights again.
live scenes_without_pole = @scenes.map(given => given.map(scene => Scene { ..scene, pole: none }))

pub live marks = marks_for(@scenes_without_pole)

// These two are for the eye's own height, and are none if the telescope is capped there.
pub live shown = @scenes[mast.eye - lowest_eye]
pub live kind_shown = @marks[mast.eye - lowest_eye]
