package gosource

import (
	"fmt"
	"go/ast"
	"go/token"
	"go/types"
	"slices"
)

// A declaration is a type's or an alias's syntax, with the scope that its names are looked up in.
type declaration struct {
	spec  *ast.TypeSpec
	scope *types.Scope
}

// A body is a method's. Bodies aren't type-checked, so its scope is that of its file.
type body struct {
	block *ast.BlockStmt
	scope *types.Scope
}

// noteBodies keeps only the bodies that were asked for, as the rest are most of a package's syntax.
func (m *Module) noteBodies(files []*ast.File, scopes map[ast.Node]*types.Scope) {
	for _, file := range files {
		for _, method := range file.Decls {
			method, ok := method.(*ast.FuncDecl)
			if ok && method.Body != nil && m.needsBody(method.Name.Name) {
				m.bodies[method.Name.Pos()] = body{method.Body, scopes[file]}
			}
		}
	}
}

func (m *Module) noteDeclarations(
	pkg *types.Package, files []*ast.File, scopes map[ast.Node]*types.Scope,
) {
	for _, file := range files {
		for _, group := range file.Decls {
			group, ok := group.(*ast.GenDecl)
			if !ok || group.Tok != token.TYPE {
				continue
			}
			for _, spec := range group.Specs {
				spec := spec.(*ast.TypeSpec)
				scope, isGeneric := scopes[spec]
				if !isGeneric {
					scope = scopes[file]
				}
				if name, ok := pkg.Scope().Lookup(spec.Name.Name).(*types.TypeName); ok {
					m.declarations[name] = declaration{spec, scope}
				}
			}
		}
	}
}

// IsDeclared says whether a name has a declaration, as a built-in type or a type parameter doesn't.
func (m *Module) IsDeclared(name *types.TypeName) bool {
	_, isDeclared := m.declarations[name]
	return isDeclared
}

// NamesInDeclaration returns each type that's written in a declaration. It reads the syntax, since
// go/types forgets the B in `type A B`, and gives up on a type that mentions C.
func (m *Module) NamesInDeclaration(name *types.TypeName) []*types.TypeName {
	declared := m.declarations[name]
	return namesIn(declared.spec, declared.scope)
}

// NamesInBody returns each type from outside the standard library that's written in a method's body.
// A local name or a literal's key that's spelled like a type is taken for that type.
func (m *Module) NamesInBody(method *types.Func) []*types.TypeName {
	written, hasBody := m.bodies[method.Pos()]
	if !hasBody {
		return nil
	}
	return slices.DeleteFunc(namesIn(written.block, written.scope), func(name *types.TypeName) bool {
		return !m.IsDeclared(name) || m.FileOf(name).isStandard
	})
}

func namesIn(syntax ast.Node, scope *types.Scope) []*types.TypeName {
	lookUp := func(ident *ast.Ident) types.Object {
		_, object := scope.LookupParent(ident.Name, token.NoPos)
		return object
	}

	var names []*types.TypeName
	var visit func(ast.Node) bool
	visit = func(node ast.Node) bool {
		var found types.Object
		switch node := node.(type) {
		case *ast.Field:
			ast.Inspect(node.Type, visit) // Its own name may be spelled like a type's.
		case *ast.Ident:
			found = lookUp(node)
		case *ast.SelectorExpr:
			if qualifier, ok := node.X.(*ast.Ident); ok {
				if pkg, ok := lookUp(qualifier).(*types.PkgName); ok {
					found = pkg.Imported().Scope().Lookup(node.Sel.Name)
				}
			}
			ast.Inspect(node.X, visit)
		default:
			return true
		}
		if name, isType := found.(*types.TypeName); isType {
			names = append(names, name)
		}
		return false
	}
	ast.Inspect(syntax, visit)
	return names
}

// NamesInType returns each named type and alias that's written when t is spelled out.
func NamesInType(t types.Type) []*types.TypeName {
	var names []*types.TypeName
	for _, part := range partsOf(t) {
		switch part := part.(type) {
		case *types.Named:
			names = append(names, part.Origin().Obj())
		case *types.Alias:
			names = append(names, part.Origin().Obj())
		}
	}
	return names
}

// HasInvalidPart says whether t is spelled with "invalid type" in place of some part, or with an
// alias that is. Searching its name for those words would also find them in a tag, or in a field
// such as `invalid types.Flag`.
func HasInvalidPart(t types.Type) bool {
	parts, isOpened := partsOf(t), map[*types.Alias]bool{}
	for at := 0; at < len(parts); at++ {
		if alias, ok := parts[at].(*types.Alias); ok && !isOpened[alias] {
			isOpened[alias] = true
			parts = append(parts, partsOf(alias.Rhs())...)
		}
	}
	return slices.Contains(parts, invalid)
}

// partsOf returns t, and each type that's written when t is spelled out.
func partsOf(t types.Type) []types.Type {
	parts := []types.Type{t}
	add := func(part types.Type) { parts = append(parts, partsOf(part)...) }
	switch t := t.(type) {
	case *types.Basic:
	case interface{ TypeArgs() *types.TypeList }: // A named type or an alias.
		for argument := range t.TypeArgs().Types() {
			add(argument)
		}
	case *types.Map:
		add(t.Key())
		add(t.Elem())
	case interface{ Elem() types.Type }: // A pointer, a slice, an array or a channel.
		add(t.Elem())
	case *types.Struct:
		for field := range t.Fields() {
			add(field.Type())
		}
	case *types.Signature:
		add(t.Params())
		add(t.Results())
	case *types.Tuple:
		for variable := range t.Variables() {
			add(variable.Type())
		}
	case *types.Interface:
		for embedded := range t.EmbeddedTypes() {
			add(embedded)
		}
		for method := range t.ExplicitMethods() {
			add(method.Type())
		}
	case *types.Union:
		for term := range t.Terms() {
			add(term.Type())
		}
	default:
		panic(fmt.Sprintf("no value has the type %s", t))
	}
	return parts
}
