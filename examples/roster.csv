type,name,label,required,relevant,repeat_count
select_one yes_no,consent,May we ask who lives here?,yes,,
integer,size,How many people live here?,yes,${consent} = 'yes',
begin_repeat,member,Household member,,${consent} = 'yes',${size}
select_one yes_no,related,Is this person related to the first?,yes,position(..) > 1,
integer,age,Age in years,yes,,
select_one yes_no,school,Does this child go to school?,yes,${age} < 18,
end_repeat,,,,,
note,thanks,Thank you for your time.,,,
