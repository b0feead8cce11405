// Go's types, as far as JSON encoding depends on them. The loader fills these in.

pub type TypeId = distinct Int
pub type FieldId = distinct Int
pub type DeclarationId = distinct Int
pub type FileId = distinct Int

// Types refer to each other by id, since they can be recursive. Aliases are resolved, and embedded
// structs that Go counts as identical have the same id.
pub data Graph {
  types: List<GoType>,
  fields: List<Field>,
  declarations: List<Declaration>,
  files: List<SourceFile>,
}

// `encoders` is in the order that encoding/json tries them. A pointer has none here, as they're
// listed on the type that it points to.
pub data GoType {
  name: Text,
  shape: Shape,
  encoders: List<Encoder>,

  // For a named type, its own declaration and those in its type arguments. Other types have none.
  declarations: List<DeclarationId>,

  // Whether it's a named type with "invalid type" in place of a part of its name, or an alias for
  // such a part. go/types forgets all of a part that mentions C, and takes any two for the same. So
  // `declarations` may lack some of the types written there.
  has_invalid_part: Bool = false,

  // It's none if C can change nothing. It's only worked out for a type that has an encoding method
  // or may get one, since no other could be signed off.
  up_to_c: UpToC? = none,
}

// What C could change about a type. go/types gives up on any type that mentions C, even Box[C.int],
// so it can't see the fields and methods that one has.
pub data UpToC {
  methods: List<Text>,  // The encoding methods that C could add, cancel or outrank.
  fields: Bool,         // It comes from C, or embeds such a type at any depth.
  is_string: Bool,      // If it is one, then as a map's key it's written without its method.

  // The embedded fields that may bring it an encoding method from C. A struct whose fields are
  // lifted isn't among them, since it gets a review of its own.
  method_sources: List<FieldId>,
}

pub fn GoType.is_method_up_to_c(self, method: Str) -> Bool {
  @up_to_c is some(c) and c.methods.has(method)
}

pub fn GoType.method_sources(self) -> [FieldId] {
  if @up_to_c is some(c) { c.method_sources } else { [] }
}

// Built-in types don't count.
pub fn GoType.is_named(self) -> Bool { not @declarations.is_empty() }

// A type's or an alias's declaration. `names` has every declared type that's written in it, whether
// or not JSON depends on it, and those in the bodies of the type's encoding methods, apart from
// standard ones. `files` has its own file and those of the encoding methods.
pub data Declaration { names: List<DeclarationId>, files: List<FileId> }

// `sha256` is the hash of the bytes that were parsed, in lowercase hex.
pub data SourceFile { name: Text, sha256: Text }

// An encoding method, such as MarshalJSON. If it's promoted from an embedded field, then `receiver`
// is that field's type.
pub data Encoder { method: Text, receiver: Text, position: Text, called: Called, is_promoted: Bool }

// When encoding/json calls a method in place of encoding the value itself, leaving C aside.
pub type Called =
  | always
  | if_addressable  // It has a pointer receiver.
  | not_at_all      // It has the wrong signature, or only encoding/json/v2 knows it.

pub fn GoType.is_sure_to_call(self, encoder: Encoder, is_addressable: Bool) -> Bool {
  not @is_method_up_to_c(encoder.method) and match encoder.called {
    :always => true
    :if_addressable => is_addressable
    :not_at_all => false
  }
}

pub type Shape =
  | scalar
  | pointer(TypeId)
  | slice(TypeId)
  | array(TypeId)
  | map(key: TypeId, value: TypeId)
  | struct(List<FieldId>)
  | opaque(Opacity)

// Why a type's declaration doesn't tell what its JSON is.
pub type Opacity =
  | interface
  | unsupported  // encoding/json refuses it, as it does a channel or a map with struct keys.
  | from_c

pub data Field {
  name: Text,
  type_id: TypeId,
  tag: Tag,
  is_exported: Bool,
  is_embedded: Bool,
  position: Text,  // As in feed/permit.go:12.
}

// What a field's `json` tag says about its name. Options such as omitempty are left out, since the
// key still appears when the field has a value.
pub type Tag = unnamed | named(Text) | skipped

pub fn Graph.go_type(self, id: TypeId) -> read GoType { @types[Int(id)] }
pub fn Graph.field(self, id: FieldId) -> read Field { @fields[Int(id)] }
pub fn Graph.declaration(self, id: DeclarationId) -> read Declaration { @declarations[Int(id)] }
pub fn Graph.file(self, id: FileId) -> read SourceFile { @files[Int(id)] }

// Returns what a pointer points to, or any other type as it is.
pub fn Graph.without_pointer(self, id: TypeId) -> TypeId {
  if @go_type(id).shape is :pointer(target) { target } else { id }
}

// The fields that lead to a value, from the outermost in.
pub type Chain = List<FieldId>

// Writes a chain as Go selects it, as in Permit.Record.Note.
pub fn Graph.selector(self, start: Str, chain: [FieldId]) -> Text {
  start + chain.map(id => ".{@field(id).name}").join("")
}
