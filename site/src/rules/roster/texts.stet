// The texts that lead to a name, and correcting or forgetting one.
part of roster

// Why a name can't be corrected to some text.
pub type Objection = blank | taken(by: NameId)

// What the page calls a name, where it doesn't give the whole text.
pub fn Name.title(self) -> Str { title_in(@text) }

pub fn Name.texts(self) -> List<Text> { @earlier_texts + [@text] }

// This is the one text that no edit or undo can take from a name.
pub fn Name.first_text(self) -> Text { @earlier_texts.first() else @text }

pub fn Roster.find(self, text: Str, kind: Kind) -> NameId? {
  claim if result is some(id) { @is_called(id, text, kind) }
  claim if result is none {
    every id in 0..@names.size { not @is_called(id, text, kind) }
  }

  key = unicode.name_key(text)
  @names.find_where(
    name => name.kind == kind and name.texts().any(it => unicode.name_key(it) == key)
  )
}

// A text that two names shared would send one's rows to the other, and count their lines twice.
pub fn Roster.objection_to(self, id: NameId, typed: Str) -> Objection? {
  text = unicode.trim(typed)
  if text.is_empty() { return :blank }
  holder = try @find(text, @names[id].kind)
  if holder == id { none } else { :taken(holder) }
}

pub fn Roster.correct(edit self, id: NameId, typed: Str) -> Bool {
  if @objection_to(id, typed) is not none { return false }
  text = unicode.trim(typed)
  edit name = @names[id]
  if text != name.text { name.earlier_texts.push(replace(edit name.text, text)) }
  true
}

// A text that's the first or the current one, apart from its case, has to go on leading here.
pub fn Name.can_forget(self, text: Str) -> Bool {
  key = unicode.name_key(text)
  key != unicode.name_key(@first_text())
    and key != unicode.name_key(@text)
    and @earlier_texts.any(it => unicode.name_key(it) == key)
}

pub fn Roster.forget(edit self, id: NameId, text: Str) -> Bool {
  if not @names[id].can_forget(text) { return false }
  key = unicode.name_key(text)
  @names[id].earlier_texts = @names[id].earlier_texts.filter(it => unicode.name_key(it) != key)
  true
}

// Texts that differ only in case, or in the spaces around them, have the same key.
pub spec fn Name.has_key(self, kind: Kind, key: Str) -> Bool {
  @kind == kind
    and (unicode.name_key(@text) == key
      or any text in @earlier_texts { unicode.name_key(text) == key })
}

// A name is called by its text, and by each of its earlier ones.
pub spec fn Roster.is_called(self, id: NameId, text: Str, kind: Kind) -> Bool {
  id < @names.size and @names[id].has_key(kind, unicode.name_key(text))
}

// The first name that's called this, or an id past the end if there's none.
pub spec fn Roster.holder_of(self, text: Str, kind: Kind) -> NameId {
  @names.find_where(name => name.has_key(kind, unicode.name_key(text))) else @names.size
}

pub spec fn Roster.has_texts_of(self, before: Roster) -> Bool {
  every id, was in before.names {
    id < @names.size
      and @names[id].kind == was.kind
      and @names[id].text == was.text
      and @names[id].earlier_texts == was.earlier_texts
  }
}

pub spec fn Roster.has_first_texts_of(self, before: Roster) -> Bool {
  every id, was in before.names {
    id < @names.size and @names[id].first_text() == was.first_text()
  }
}

// Whatever text led to a name before still leads to that name.
pub spec fn Roster.keeps_holders(self, before: Roster) -> Bool {
  @names.size >= before.names.size and every kind: Kind {
    every text: Text {
      if before.holder_of(text, kind) < before.names.size {
        @holder_of(text, kind) == before.holder_of(text, kind)
      }
    }
  }
}
