{"type":"solve","call":"north","max_accounts_moved":5,"seconds":3,"representatives":[{"id":"ann","home":"a"},{"id":"bo","home":"d"}],"districts":[{"id":"a","neighbors":["b"],"hours":10,"accounts":4,"owner":"ann"},{"id":"b","neighbors":["c"],"hours":10.5,"accounts":2,"owner":"ann"},{"id":"c","neighbors":["d"],"hours":8,"accounts":3,"owner":"ann"},{"id":"d","neighbors":[],"hours":11.5,"accounts":1,"owner":"bo"}]}
{"type":"pin","call":"north","district":"c"}
