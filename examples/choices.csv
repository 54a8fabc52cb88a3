list_name,name,label
yes_no,yes,Yes
yes_no,no,No
source,piped,A tap at home
source,well,A well
source,river,A river or a pond
need,soap,Soap
need,cans,Water cans
need,other,Something else
