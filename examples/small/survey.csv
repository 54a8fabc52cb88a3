type,name,label,required,relevant
select_one yes_no,children,Do any children live here?,yes,
select_one yes_no,well,Do you drink from a well?,yes,
select_one yes_no,boils,Do you boil the children's water?,yes,${well} = 'yes' and ${children} = 'yes'
note,thanks,Thank you for your time.,,
