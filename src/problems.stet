// What can be wrong with a message for one reader, and how to say it.
import ./catalog { Catalog, LanguageId }
import ./plurals { Form }
import ./reading { Gap }
import ./samples { Sample }
import ./syntax { Label }

pub table Kind | mark: Str | is_serious: Bool | title: Str {
  dropped      | "D"       | true             | "Dropped placeholder"
  invented     | "I"       | true             | "Invented placeholder"
  branch       | "S"       | true             | "Missing branch"
  circular     | "L"       | true             | "Loop of includes"
  missing      | "X"       | true             | "Missing, with no fallback"
  broken       | "B"       | true             | "Broken message"
  mixed        | "M"       | false            | "Mixed languages"
  plural       | "P"       | false            | "Plural forms"
  fallback     | "F"       | false            | "Fallback, untranslated"
}

// A gap in place of the words is never harmless.
pub fn Kind.can_be_accepted(self) -> Bool { self is not :circular | :missing | :broken }

pub type Problem =
  | dropped(name: Text, when: Sample)  // The sample is empty if no choice has a part in it.
  | invented(name: Text, when: Sample)
  | lacking_branches(name: Text, lacked: List<Label>, extra: List<Label>)
  | gap(Gap)
  | mixed(languages: List<LanguageId>, borrowed: Map<Text, LanguageId>)
  | lacking_form(Form, when: Sample, nth: Int)  // `nth` tells plurals apart, in the subject.
  | unused_branch(name: Text, label: Label)
  | unknown_rules
  | fallback(LanguageId)

pub fn Problem.kind(self) -> Kind {
  match self {
    :dropped(_, _) => :dropped
    :invented(_, _) => :invented
    :lacking_branches(_, _, _) => :branch
    :gap(:circular(_)) => :circular
    :gap(:missing(_)) => :missing
    :gap(:broken(_, _, _) | :too_large) => :broken
    :mixed(_, _) => :mixed
    :lacking_form(_, _, _) | :unused_branch(_, _) | :unknown_rules => :plural
    :fallback(_) => :fallback
  }
}

// Tells a problem from the reader's others in the same message, or is none if it can't be accepted.
// It leaves out the example values, which depend on other languages. Teams have these saved, so
// rewording one would undo their acceptances.
pub fn Problem.subject(self) -> Text? {
  claim (result is not none) == @kind().can_be_accepted()

  mark = @kind().mark
  match self {
    :gap(_) => none
    :dropped(name, _) | :invented(name, _) | :lacking_branches(name, _, _) => "{mark} \{{name}}"
    :lacking_form(form, when, nth) => "{mark} \{{when.keys().join("")}} lacks {form.name} #{nth}"
    :unused_branch(name, label) => "{mark} \{{name}} never picks {label}"
    :unknown_rules => "{mark} unknown rules"
    :mixed(_, _) | :fallback(_) => "{mark}"
  }
}

// Returns values that bring the problem out, if it takes any.
pub fn Problem.example(self) -> Sample? {
  if self is :dropped(_, when) | :invented(_, when) | :lacking_form(_, when, _) {
    when
  } else {
    none
  }
}

pub fn Problem.describe(self, catalog: Catalog) -> Text {
  match self {
    :dropped(name, when) if when.is_empty() => "Drops \{{name}}"
    :dropped(name, when) => "Drops \{{name}} when {describe_sample(when)}"
    :invented(name, when) if when.is_empty() => "Invents \{{name}}"
    :invented(name, when) => "Invents \{{name}} when {describe_sample(when)}"
    :lacking_branches(name, lacked, extra) => {
      noun = if lacked.size == 1 { "branch" } else { "branches" }
      instead = if extra.is_empty() { "" } else { ", but has {describe_labels(extra)}" }
      "Lacks the {noun} {describe_labels(lacked)} of \{{name}}{instead}"
    }
    :gap(:circular(keys)) => "Loop: {keys.join(" → ")}"
    :gap(:missing(key)) => "Missing: {key}, and no fallback has it"
    :gap(:broken(key, language, reason)) => "Broken: {key} in {catalog.tag(language)}: {reason}"
    :gap(:too_large) => "Broken: its includes are too large or too deep to follow"
    :mixed(languages, borrowed) => {
      sources = borrowed.map((key, language) => "; {key} is from {catalog.tag(language)}")
      "Mixes {languages.map(language => catalog.tag(language)).join(" and ")}{sources.join("")}"
    }
    :lacking_form(form, when, _) =>
      "Lacks the plural form {form.name}, as when {describe_sample(when)}"
    :unused_branch(name, label) => "No number picks the branch {label} of \{{name}}"
    :unknown_rules => "This program doesn't know the language's plural rules"
    :fallback(language) => "Untranslated: falls back to {catalog.tag(language)}"
  }
}

fn describe_labels(labels: [Label]) -> Text { labels.map(label => label.text()).join(", ") }

pub fn describe_sample<V: Shown>(sample: Map<Text, V>) -> Text {
  sample.map((name, value) => "{name} = {value}").join(", ")
}
