{{define "errors"}}{{range .Errors}} <strong>{{.Message}}</strong>{{end}}{{end -}}
{{define "text"}}<label>{{.Label}} <input name="{{.Name}}" value="{{.Text}}">{{template "errors" .}}</label>{{end -}}
{{define "checkbox"}}<label>{{.Label}} <input type="checkbox" name="{{.Name}}"{{if .Checked}} checked{{end}}>{{template "errors" .}}</label>{{end -}}
{{define "hidden"}}<input type="hidden" name="{{.Name}}" value="{{.Text}}">{{end -}}
<!doctype html>
<html lang="en">
<title>Order</title>
<style>label { display: block; margin: 0.4em 0 } strong { color: firebrick }</style>
<h1>Order</h1>
{{- with .Errors}}
<ul>{{range .}}<li>{{or .Path .Name}} {{.Message}}</li>{{end}}</ul>
{{- end}}
<form method="post">
  {{template "text" .Field "Customer" "customer"}}
  {{template "text" .Field "Street" "address[street]"}}
  {{template "text" .Field "City" "address[city]"}}
  <fieldset>
    <legend>Billing address, if it's different</legend>
    {{template "text" .Field "Street" "billing[street]"}}
    {{template "text" .Field "City" "billing[city]"}}
  </fieldset>
  {{- range $row := .LineCount}}
  <fieldset>
    {{template "hidden" $.LineField "" $row "id"}}
    {{template "text" $.LineField "Item" $row "item"}}
    {{template "text" $.LineField "Quantity" $row "quantity"}}
    {{template "checkbox" $.LineField "Gift" $row "gift"}}
    {{template "checkbox" $.LineField "Delete this line" $row "_destroy"}}
  </fieldset>
  {{- end}}
  <p><button>Order</button> <a href="/">Start again</a></p>
</form>
</html>
