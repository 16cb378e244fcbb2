module catalog/clusters

go 1.24
