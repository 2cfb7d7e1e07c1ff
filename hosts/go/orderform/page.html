{{define "errors"}}{{range .Errors}} <strong>{{.Message}}</strong>{{end}}{{end -}}
{{define "text"}}<label>{{.Label}} <input name="{{.Name}}" value="{{.Text}}">{{template "errors" .}}</label>{{end -}}
<!doctype html>
<html lang="en">
<title>Order</title>
<style>label { display: block; margin: 0.4em 0 } strong { color: firebrick }</style>
<h1>Order</h1>
{{- with .Errors}}
<ul>{{range .}}<li>{{or .Path .Name}} {{.Message}}</li>{{end}}</ul>
{{- end}}
<form method="post">
  {{template "text" .Field "Customer" "customer"}}
  {{template "text" .Field "Street" "address[street]"}}
  {{template "text" .Field "City" "address[city]"}}
  {{- range $row, $line := .Lines}}
  <fieldset>
    {{template "text" $.LineField "Item" $row "item"}}
    {{template "text" $.LineField "Quantity" $row "quantity"}}
    {{with $.LineField "Gift" $row "gift" -}}
    <label>{{.Label}} <input type="checkbox" name="{{.Name}}"{{if $line.gift}} checked{{end}}>{{template "errors" .}}</label>
    {{- end}}
    <button type="button" onclick="this.parentNode.remove()">Delete this line</button>
  </fieldset>
  {{- end}}
  <p><button>Order</button> <a href="/">Start again</a></p>
</form>
</html>
